.panel { gap: 0.5rem; padding-block: 0.75rem 0.5rem }
.panel > header { align-items: center }
h2 { display: flex; flex-wrap: wrap; align-items: baseline; gap: 0 0.75rem; margin: 0 }
h2 .note { font-weight: 400 }
.row { gap: 0.1rem 1rem }

.panel > .frame { margin-left: 3rem }
#carpet { position: relative; height: 120px; cursor: pointer }
svg { position: absolute; inset: 0; width: 100%; height: 100%; shape-rendering: crispEdges }

path { fill: var(--shade) }

.ramp {
  display: inline-flex;
  align-items: center;
  color: var(--muted-foreground);
  font-size: 0.75rem;
}

.ramp i { width: 0.6rem; height: 0.75rem; background: var(--shade) }
.ramp i:last-of-type { margin-right: 0.35rem }

.gap { --shade: var(--no-data) }
.idle { --shade: var(--card) }
.load { --shade: color-mix(in srgb, var(--cooling) var(--load-mix), var(--card)) }
.strength-1 { --load-mix: 10% }
.strength-2 { --load-mix: 24% }
.strength-3 { --load-mix: 40% }
.strength-4 { --load-mix: 58% }
.avoidable.strength-1 { --shade: light-dark(#fde3a7, #5e4516) }
.avoidable.strength-2 { --shade: light-dark(#fbbf42, #a8741a) }
.avoidable.strength-3 { --shade: light-dark(#ef8d08, #f2a626) }
.avoidable.strength-4 { --shade: light-dark(#b95504, #ffdd8a) }

.brush {
  position: absolute;
  inset-block: 0;
  border-radius: 2px;
  outline: 2px solid var(--foreground);
  pointer-events: none;
}
