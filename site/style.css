@import "stet/look";

@palette { color: #0e7490; gray: cool }

/* Each color means one thing throughout: amber is always avoidable, and red a rapid start. */
:root {
  --radius: 8px;
  --cooling: light-dark(#2a9bc4, #4db8de);
  --electricity: light-dark(#334155, #cbd5e1);
  --avoidable: light-dark(#f59e0b, #fbb02d);
  --avoidable-text: light-dark(#a85405, #fbbf4d);
  --rapid: light-dark(#d61f45, #ff6b88);
  --better: light-dark(#0c7f5b, #3ddba5);
  --needed: light-dark(#93a4b7, #4d5d6f);
  --extra: light-dark(#c9b6f2, #7c62b8);
  --outage: light-dark(#7b8794, #8592a0);
  --hatching: repeating-linear-gradient(135deg, #000 0 1.5px, transparent 0 4px);
  --trial: color-mix(in srgb, var(--cooling) 14%, transparent);
  --grid: light-dark(#e4e9ef, #27323c);
  --no-data: light-dark(#b9c1cb, #58636e);
  --page: light-dark(#f3f6f8, #0b1116);
}

body { background: var(--page) }

.chiller-0 { --chiller: light-dark(#2563c9, #6ea3f7) }
.chiller-1 { --chiller: light-dark(#8347d1, #b592f2) }
.chiller-2 { --chiller: light-dark(#0d8f87, #36cfc2) }
.chiller-3 { --chiller: light-dark(#5c7189, #9db1c7) }
.chiller-4 { --chiller: light-dark(#b03f96, #e68ad2) }
.chiller-5 { --chiller: light-dark(#5f8417, #a3cc52) }

.panel {
  --background: var(--card);
  display: grid;
  align-content: start;
  gap: 0.75rem;
  min-width: 0;
  padding: 1rem 1.25rem;
  border: 1px solid var(--border);
  border-radius: 12px;
  background: var(--card);
}

.panel > * { min-width: 0 }
.panel > :is(h2, h3, p, dl, header), .panel hgroup > * { margin: 0 }
.panel h2 { font-size: 1.05rem }
.panel h3 { font-size: 0.95rem }
.panel hgroup p, .note { color: var(--muted-foreground); font-size: 0.85rem }

.panel > header {
  display: flex;
  flex-wrap: wrap;
  align-items: start;
  justify-content: space-between;
  gap: 0.5rem 1.5rem;
}

.with-aside { display: grid; grid-template-columns: minmax(0, 1fr) 21rem; gap: 1rem }

.is-avoidable { color: var(--avoidable-text) }
.is-rapid { color: var(--rapid) }
.is-better { color: var(--better) }

@media (width < 62rem) {
  .with-aside { grid-template-columns: minmax(0, 1fr) }
}

@media (width < 40rem) {
  .panel { padding: 0.75rem }
}
