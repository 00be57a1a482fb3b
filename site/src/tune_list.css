.tunes { display: grid; grid-template-columns: minmax(0, 1fr); gap: 0.5rem; margin: 0; padding: 0; list-style: none }

.tune {
  display: grid;
  grid-template-columns: minmax(0, 1fr) auto;
  align-items: baseline;
  gap: 0 0.5rem;
  width: 100%;
  padding: 0.55rem 0.8rem 0.2rem;
  border: 1px solid var(--border);
  border-radius: var(--radius);
  background: var(--paper);
  text-align: start;
}

.tune:hover { border-color: var(--faint) }
.tune[aria-pressed="true"] { border-color: var(--rubric); box-shadow: 0 0 0 1px var(--rubric) }
.name { font: 1.1rem var(--book); overflow-wrap: anywhere }
.fit { color: var(--muted-foreground); font-size: 0.8rem; font-weight: 400 }
.misfit { padding: 0 0.4rem; border-radius: 4px; background: var(--wash); color: var(--caution) }
.music { grid-column: 1 / -1; --staff: 2.9rem }

h3 { margin: 0 0 0.5rem; font: 1.2rem var(--book) }
.own { margin-bottom: 1rem }
li { display: grid; grid-template-columns: minmax(0, 1fr) }
.discard { justify-self: end; margin: 0.15rem 0.8rem 0; font-size: 0.8rem }
