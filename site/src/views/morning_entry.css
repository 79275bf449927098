.entry { outline: none }
.empty { flex: 1; border: 0; background: none; align-content: center; justify-content: center }
.undo { align-self: end }
