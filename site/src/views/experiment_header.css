header { display: flex; align-items: center; justify-content: space-between; gap: 1rem; margin: 0 }
hgroup { min-width: 0; margin: 0 }
.row { flex: none; flex-wrap: nowrap }
