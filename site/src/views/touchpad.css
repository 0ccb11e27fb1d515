#touchpad {
  position: absolute;
  inset: 1.5rem 0 0;
  cursor: crosshair;
  touch-action: pan-y;
  user-select: none;
}

#touchpad:active { cursor: grabbing }

.cursor {
  position: absolute;
  inset-block: 0 1.3rem;
  border-left: 1px dashed var(--foreground);
  pointer-events: none;
}

.cursor::before {
  content: "";
  position: absolute;
  top: -2px;
  left: -5.5px;
  border: 5px solid transparent;
  border-top-color: var(--foreground);
}
