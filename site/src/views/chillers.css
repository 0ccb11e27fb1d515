.bands { display: grid; gap: 0.2rem; max-width: 100% }
.bands .segmented { overflow-x: auto; white-space: nowrap }
.row { gap: 0.25rem 1rem }

.panel > .frame { margin-left: 1.5rem }
.plot { position: relative; height: 19rem }
.axis { margin: 0; text-align: center }

g path { fill: none; stroke: var(--chiller); stroke-linecap: round; stroke-linejoin: round }
.readings { stroke-width: 3px; opacity: 0.2 }
.line { stroke-width: 2px }
.cells { stroke-width: 7px }

.cards {
  display: grid;
  grid-template-columns: repeat(auto-fit, minmax(min(18rem, 100%), 1fr));
  gap: 1rem;
}

.chiller-card h2 {
  display: flex;
  flex-wrap: wrap;
  align-items: baseline;
  gap: 0 0.6rem;
  color: var(--chiller);
  overflow-wrap: anywhere;
}

.chiller-card .note { font-size: 0.75rem; font-weight: 400 }

dl { display: flex; justify-content: space-between; gap: 0.5rem }
dt { color: var(--muted-foreground); font-size: 0.75rem; font-weight: 400 }
dd { margin: 0; font-weight: 600 }

.coverage { display: grid; grid-template-columns: auto minmax(0, 1fr); column-gap: 0.5rem }

.coverage ol {
  margin: 0;
  padding: 0;
  color: var(--muted-foreground);
  font-size: 0.7rem;
  list-style: none;
  text-align: right;
}

.coverage li { margin: 0; line-height: 1.1rem }

.coverage svg {
  width: 100%;
  height: 100%;
  outline: 1px solid var(--grid);
  contain: size;
  fill: var(--chiller);
  shape-rendering: crispEdges;
}
#shading { margin: 0 }
