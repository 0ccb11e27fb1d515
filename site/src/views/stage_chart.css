.row { gap: 0.1rem 1rem }
.frame { margin: 0.25rem 1rem -0.75rem 2.25rem }
.layers, .plot, li { position: relative }
.plot { height: 11rem; margin-top: 0.75rem }
.axis { text-align: center }
path { fill: var(--needed) }

.deadband {
  position: absolute;
  inset-block: 0;
  border-inline: 1px dashed var(--primary);
  background: var(--trial);
}

ol { display: flex; flex-direction: column-reverse; margin: 0; padding: 0; list-style: none }
li { margin: 0; padding-bottom: 0.5rem; font-size: 0.75rem }
li i { position: absolute; bottom: 0.15rem; height: 0.35rem; border-radius: 2px; background: var(--cooling) }

/* A name begins with its bar, or ends with it where that leaves more room. */
.name { display: block; margin-left: var(--left); padding-inline: 0.25rem; overflow-wrap: anywhere }
.name.is-late { margin: 0 calc(100% - var(--right)) 0 0; text-align: right }
