.sheet {
  max-width: 52rem;
  margin: 0 auto;
  padding: 2.25rem clamp(0.75rem, 4vw, 3rem) 2rem;
  background: var(--paper);
  box-shadow: 0 1px 2px #0002, 0 10px 30px #3a2a1018;
  color: var(--ink);
  font: 1.3rem/1.2 var(--book);
}

header { margin-bottom: 0.9em; text-align: center }
h2 { margin: 0; font-size: 1.7em; font-weight: 400; letter-spacing: 0.02em; overflow-wrap: anywhere }
.tune-name { margin: 0.2em 0 0; color: var(--rubric); font-size: 0.85em; font-style: italic; overflow-wrap: anywhere }
.tune { max-width: 24em; margin: 0.2em auto 0; --staff: 3em }
.blank { padding: 3em 1em; color: var(--faint); font-style: italic; text-align: center }

.key {
  display: flex;
  flex-wrap: wrap;
  justify-content: center;
  gap: 0.4em 1.6em;
  margin-top: 2em;
  padding-top: 0.9em;
  border-top: 1px solid color-mix(in srgb, var(--rubric) 35%, transparent);
  color: var(--faint);
  font-size: 0.7em;
  break-inside: avoid;
}

.key :is(b, i) { color: var(--ink) }
.bar { margin-right: 0.5em; border-left: 2px solid var(--rubric) }
.sign { color: var(--rubric) }

.size-small { font-size: 1.1rem }
.size-large { font-size: 1.65rem }

@media screen and (max-width: 40rem) {
  .size-small { font-size: 1rem }
  .size-medium { font-size: 1.12rem }
  .size-large { font-size: 1.35rem }
}

@media print {
  .sheet { max-width: none; padding: 0; background: none; box-shadow: none; font-size: 13pt }
  .size-small { font-size: 11pt }
  .size-large { font-size: 18pt }
}
