dl { display: flex; flex-wrap: wrap; gap: 0.75rem 2rem }
dt { color: var(--muted-foreground); font-size: 0.8rem; font-weight: 400 }
dd { margin: 0; font-size: 1.35rem; font-weight: 650; font-variant-numeric: tabular-nums }
dd .muted { font-size: 1rem; font-weight: 400 }

#shortfall { font-size: 0.85rem }
.panel > button { justify-self: start }
