.experiment { display: grid; grid-template-columns: minmax(0, 1fr); gap: 1.25rem }

.evidence { display: flex; flex-direction: column; gap: 0.75rem }
.card > .row { justify-content: space-between }
