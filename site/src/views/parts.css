.canvas { position: absolute; inset: 0; display: block; width: 100%; height: 100% }
.canvas :global(path) { vector-effect: non-scaling-stroke }

.level { position: absolute; inset-inline: 0; border-top: 1px solid var(--grid) }
.level span { position: absolute; right: calc(100% + 0.5rem); translate: 0 -55% }

.level span, .ruler span {
  color: var(--muted-foreground);
  font-size: 0.72rem;
  font-variant-numeric: tabular-nums;
  white-space: nowrap;
}

.ruler { position: relative; height: 1.3rem }

.ruler span {
  position: absolute;
  top: 0;
  padding: 0.15rem 0 0 0.25rem;
  border-left: 1px solid var(--no-data);
}

.ruler.is-centered span { padding-left: 0; border: 0; translate: -50% }

.key {
  display: inline-flex;
  align-items: center;
  gap: 0.35rem;
  color: var(--muted-foreground);
  font-size: 0.75rem;
  font-weight: 400;
}

.key i { flex: none; width: 0.75rem; height: 0.75rem; border-radius: 2px }

i.cooling { background: var(--cooling) }
i.own { background: var(--chiller) }
i.undone { background: var(--rapid) }
i.trial { border: 1px dashed var(--primary); background: var(--trial) }
i.needed { background: var(--needed) }
i.avoidable { background: var(--avoidable) }
i.extra { background: var(--extra) }
i.gap { background: var(--no-data) }
i.outage { background: var(--outage); mask: var(--hatching) }
i.capacity { height: 2px; background: var(--electricity) }
i.planned { height: 4px; background: var(--electricity) }
i.start { width: 2px; background: var(--foreground) }
i.rapid { width: 2px; background: var(--rapid) }

.captioned { display: inline-flex; align-items: center; gap: 0.5rem; min-width: 0 }
.caption { overflow: hidden; text-overflow: ellipsis }
.pips { display: inline-flex; flex: none; gap: 2px }
.pips i { width: 0.6rem; height: 0.6rem; border: 1px solid var(--no-data); border-radius: 2px }
.pips i.is-on { border-color: var(--chiller); background: var(--chiller) }

@media (width < 40rem) {
  .ruler.is-crowded span:nth-child(even) { display: none }
}
