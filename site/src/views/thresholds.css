.short-runs { gap: 0.25rem; margin: 0; list-style: none }
.short-runs li { margin: 0 }
.short-runs strong { color: var(--chiller) }

.layout {
  display: grid;
  grid-template-columns: 23rem minmax(0, 1fr);
  align-items: start;
  gap: 1rem;
}

.choices {
  display: grid;
  grid-template-columns: minmax(0, 1fr);
  gap: 0.4rem;
  max-height: 34rem;
  overflow-y: auto;
}

.choices button {
  display: flex;
  justify-content: space-between;
  gap: 0.75rem;
  padding: 0.55rem 0.8rem;
  border: 1px solid var(--border);
  border-radius: 10px;
  background: var(--card);
  font-size: 0.85rem;
  white-space: nowrap;
  outline-offset: -3px;
}

.choices button:hover { border-color: var(--primary) }

.choices button[aria-pressed="true"] {
  border-color: var(--primary);
  box-shadow: inset 4px 0 var(--primary);
}

.pair, .counts { display: grid; min-width: 0 }
.counts { flex: none; color: var(--muted-foreground); text-align: right }
.counts .is-rapid { font-weight: 650 }

@media (width < 62rem) {
  .layout { grid-template-columns: minmax(0, 1fr) }
  .choices { max-height: 11.5rem }
}
