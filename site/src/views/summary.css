.summary {
  display: flex;
  flex-wrap: wrap;
  align-items: end;
  justify-content: space-between;
  gap: 1rem 3rem;
}

hgroup { flex: 1 24rem; max-width: 38rem; margin: 0 }

hgroup p {
  margin: 0 0 0.25rem;
  color: var(--muted-foreground);
  font-size: 0.85rem;
  overflow-wrap: anywhere;
}

h2 {
  margin: 0;
  font-size: clamp(1.35rem, 2.4vw, 1.9rem);
  line-height: 1.2;
  letter-spacing: -0.02em;
}

mark {
  padding: 0;
  background: linear-gradient(transparent 62%, color-mix(in srgb, var(--avoidable) 55%, transparent) 0);
  color: inherit;
  white-space: nowrap;
}

dl { display: flex; flex-wrap: wrap; gap: 0.75rem clamp(1rem, 3vw, 2.5rem); margin: 0 }
dt, dd { margin: 0; color: var(--muted-foreground); font-size: 0.8rem; font-weight: 400 }

.figure {
  color: var(--foreground);
  font-size: clamp(1.1rem, 2vw, 1.5rem);
  font-weight: 650;
  line-height: 1.25;
}

.notes { margin: 0; padding-inline-start: 1.1rem }
#guessed, .disputed, .overstated { margin: 0; font-size: 0.85rem }
