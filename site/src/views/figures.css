.ratings {
  display: grid;
  grid-template-columns: repeat(auto-fit, minmax(6rem, 1fr));
  align-items: end;
  gap: 0.75rem;
}

input { width: 100%; min-width: 0 }

.rule {
  display: grid;
  grid-template-columns: minmax(0, 1fr) 6rem;
  align-items: center;
  gap: 0 1rem;
  padding-top: 0.75rem;
  border-top: 1px solid var(--border);
}

.rule label { display: contents }
.rule small { color: var(--muted-foreground) }
.rule input { grid-area: 1 / 2 / 3 }

footer { align-items: center; justify-content: start }
