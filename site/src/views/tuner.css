.row { gap: 0.1rem 1rem }
.row .note { font-size: 0.75rem }

/* The margin is one thumb of the slider, whose inner edges then point at the loads above them. */
.chart { margin: 0 16px -0.75rem }

.halves { position: relative; border-bottom: 1px solid var(--grid) }
.half { position: relative; height: 7rem }
.half span { position: absolute; left: 0; color: var(--muted-foreground); font-size: 0.8rem }
#ups { border-bottom: 1px solid var(--electricity) }
#ups span { bottom: 0.2rem }
#downs span { top: 0.2rem }
#downs :global(svg) { scale: 1 -1 }

path.all { fill: var(--needed) }
path.undone { fill: var(--rapid) }

.trial {
  position: absolute;
  inset-block: 0;
  border-inline: 1px dashed var(--primary);
  background: var(--trial);
}

dl {
  display: flex;
  flex-wrap: wrap;
  gap: 0.5rem 3rem;
  min-height: 3.2rem;
  transition: opacity 150ms;
}

dl.is-stale { opacity: 0.4 }
dt { color: var(--muted-foreground); font-size: 0.8rem; font-weight: 400 }
dd { margin: 0; font-size: 1.35rem; font-weight: 650; font-variant-numeric: tabular-nums }
dd .muted { font-weight: 400 }
