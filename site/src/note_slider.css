.note {
  display: grid;
  flex: 1 1 2.3rem;
  justify-items: center;
  padding-bottom: 0.3rem;
  border-radius: 6px;
  cursor: ns-resize;
  touch-action: none;
  user-select: none;
}

.note > :global(svg) { min-width: 100% }
.note:hover { background: color-mix(in srgb, var(--wash) 45%, transparent) }
.note.current { background: var(--wash) }
.pitch { font: 1.05rem/1.1 var(--book) }
small { color: var(--faint); font-size: 0.7rem; white-space: nowrap }
.accent :is(.pitch, small) { color: var(--rubric) }
