.page {
  display: block;
  min-height: 100dvh;
  padding: 0;
  border: 0;
  border-radius: 0;
}

.page:global(.dropping) { outline: 3px dashed var(--primary); outline-offset: -6px }

.masthead, main {
  max-width: 88rem;
  margin-inline: auto;
  padding-inline: clamp(0.5rem, 2vw, 1.5rem);
}

.masthead {
  display: flex;
  flex-wrap: wrap;
  align-items: center;
  gap: 0.5rem 1rem;
  padding-block: 0.75rem;
}

.masthead h1 {
  display: flex;
  flex: auto;
  align-items: center;
  gap: 0.6rem;
  margin: 0;
  font-size: 1.1rem;
}

.working:not(:empty) {
  position: fixed;
  z-index: 10;
  inset: 0.75rem auto auto 50%;
  display: flex;
  align-items: center;
  gap: 0.5rem;
  margin: 0;
  padding: 0.4rem 1rem;
  border-radius: 2rem;
  background: var(--foreground);
  color: var(--background);
  white-space: nowrap;
  translate: -50%;
}

main, .tab-panel { display: grid; grid-template-columns: minmax(0, 1fr); gap: 1rem }
main { padding-bottom: 3rem }
.tab-panel { margin: 0; padding: 0 }

.problem { display: flex; flex-wrap: wrap; align-items: center; gap: 0.5rem }
.problem p { flex: 1 20rem; margin: 0; overflow-wrap: anywhere }

.halves {
  display: grid;
  grid-template-columns: repeat(auto-fit, minmax(min(26rem, 100%), 1fr));
  align-items: start;
  gap: 1rem;
}

.halves[hidden] { display: none }

/* The six views' names only just fit across a phone. */
@media (width < 40rem) {
  main :global([role="tablist"]) { justify-content: space-between; gap: 0.4rem }
  main :global([role="tab"]) { padding-inline: 0; font-size: 0.8rem }
}
