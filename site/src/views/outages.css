ul { margin: 0 }
strong { color: var(--chiller) }
li small.is-rapid { color: var(--rapid) }

form { padding-top: 0.75rem; border-top: 1px solid var(--border) }
.fields { display: flex; flex-wrap: wrap; gap: 0.75rem }
.fields label { flex: auto; min-width: 0 }
form .note { margin: 0 }
footer { align-items: center; justify-content: start; font-size: 0.85rem }
