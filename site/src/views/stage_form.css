.ticks { display: flex; flex-wrap: wrap; gap: 0.25rem 0.9rem }
.ticks label { margin: 0; color: var(--chiller); overflow-wrap: anywhere }
.load { width: 6rem; text-align: right }

footer { flex-wrap: wrap; align-items: center; justify-content: start; padding: 0; border: 0 }
