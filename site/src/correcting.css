.division { width: min(42rem, 100vw - 1.5rem); max-width: none }

.word-letters {
  display: flex;
  flex-wrap: wrap;
  align-items: center;
  justify-content: center;
  margin: 1.25rem 0 0.5rem;
  font: clamp(1.4rem, 5vw, 2.2rem) var(--book);
}

.gap { display: grid; place-items: center; width: 0.7em; min-width: 0; font: inherit; height: 3.2rem; padding: 0; border-radius: 4px; cursor: pointer }
.gap::before { content: ""; height: 1.2rem; border-left: 2px dotted var(--faint); opacity: 0.6 }
.gap:hover { background: var(--wash) }
.gap[aria-pressed="true"]::before { height: 2.8rem; border-left: 3px solid var(--rubric); opacity: 1 }
.result { text-align: center; overflow-wrap: anywhere }
h2 { overflow-wrap: anywhere }
footer { display: flex; justify-content: end; gap: 0.5rem; margin-top: 1rem }

.corrections { display: flex; flex-wrap: wrap; justify-content: center; gap: 0 0.6rem; margin: 1rem 0 0; font-size: 0.9rem }
.corrections span { color: var(--pencil) }

@media print {
  .corrections { display: none }
}
