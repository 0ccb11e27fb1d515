.guide { width: min(46rem, 100% - 2rem); max-width: none }
ol { display: grid; gap: 0.4rem; padding-inline-start: 1.25rem }
li { margin: 0 }
pre { overflow-x: auto; font-size: 0.75rem }
