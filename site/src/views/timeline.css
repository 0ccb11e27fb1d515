.panel > .plots { position: relative; margin-left: 3rem }

h3 {
  display: flex;
  flex-wrap: wrap;
  align-items: center;
  gap: 0.1rem 1rem;
  margin: 0.8rem 0 0.6rem -3rem;
}

.panel h3 { font-size: 0.8rem }
h3:first-child { margin-top: 0 }

.plot { position: relative; height: 6.5rem }
.plot.tall { height: 9.5rem }

.lane { position: relative; margin-bottom: 7px }

.logged {
  position: relative;
  height: 17px;
  background: color-mix(in srgb, var(--grid) 55%, transparent);
}

.hatched { position: absolute; inset: 0; mask: var(--hatching) }
.alternative { position: relative; height: 4px; margin-top: 1px }

/* A long name loses its beginning, since it's usually the end that tells chillers apart. */
.name {
  direction: rtl;
  position: absolute;
  right: calc(100% + 0.4rem);
  max-width: 3.3rem;
  overflow: hidden;
  color: var(--chiller);
  font-size: 0.75rem;
  font-weight: 650;
  text-overflow: ellipsis;
  white-space: nowrap;
}

path.gap { fill: var(--no-data); opacity: 0.5 }
path.cooling { fill: var(--cooling); opacity: 0.85 }
path.capacity { fill: none; stroke: var(--electricity); stroke-width: 1px; opacity: 0.7 }
path.needed { fill: var(--needed) }
path.avoidable { fill: var(--avoidable) }
path.extra { fill: var(--extra) }
path.outage { fill: var(--outage) }
path.running { fill: var(--chiller); opacity: 0.5 }
path.planned { fill: var(--chiller) }
path.starts { stroke: var(--foreground); stroke-width: 1.5px }
path.short-starts { stroke: var(--rapid); stroke-width: 2px }
