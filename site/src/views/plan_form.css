form { max-width: none; gap: 1.25rem }
form, aside { align-self: start }

.pair { display: grid; grid-template-columns: repeat(auto-fit, minmax(13rem, 1fr)); gap: 1rem }
.lift { max-width: 7rem }
.limit { max-width: 12rem }

.cautions { display: grid; grid-template-columns: repeat(auto-fit, minmax(8.5rem, 1fr)); gap: 0.5rem }
.cautions label { margin: 0; padding: 0.6rem 0.75rem; border: 1px solid var(--border); border-radius: var(--radius); cursor: pointer }
.cautions label:has(:checked) { border-color: var(--ring); background: var(--selected) }
.cautions span { display: grid }
