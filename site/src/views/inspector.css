/* Its height doesn't follow its contents, so nothing jumps as the pointer crosses the timeline. */
#inspector { display: flex; flex-direction: column; gap: 0.6rem; min-height: 30rem; contain: size }
#inspector > header { flex-wrap: nowrap; align-items: center; gap: 0 }
header h2 { margin: 0 }
header div { display: flex }

dl { display: grid; grid-template-columns: repeat(3, 1fr) }
dt { color: var(--muted-foreground); font-size: 0.75rem; font-weight: 400 }
dd { margin: 0; font-weight: 600; font-variant-numeric: tabular-nums }

#finding { min-height: 2.6em; font-size: 0.9rem; line-height: 1.3 }

.lists { flex: 1; min-height: 0; overflow-y: auto }
.lists .note { margin: 0.35rem 0 0; font-size: 0.7rem }
.lists h3 { margin: 0.75rem 0 0.25rem; font-size: 0.8rem }

ol, ul { display: grid; gap: 2px; margin: 0; padding: 0; list-style: none }

li {
  position: relative;
  display: flex;
  align-items: center;
  gap: 0.5rem;
  min-width: 0;
  margin: 0;
  padding: 0.2rem 0.4rem;
  font-size: 0.78rem;
  white-space: nowrap;
  isolation: isolate;
}

ul li { padding-block: 0; color: var(--muted-foreground); font-size: 0.75rem }

.fill {
  position: absolute;
  z-index: -1;
  inset: 0 auto 0 0;
  border-radius: 4px;
  background: color-mix(in srgb, var(--grid) 60%, transparent);
}

.ran .fill { background: color-mix(in srgb, var(--needed) 50%, transparent) }
.planned .fill { background: color-mix(in srgb, var(--better) 22%, transparent) }
.power { margin-left: auto; font-variant-numeric: tabular-nums }

footer { display: grid; grid-template-columns: 1fr 1fr; gap: 0.5rem }
