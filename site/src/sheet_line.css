.line, .interlude {
  display: grid;
  grid-template-columns: 1.7em minmax(0, 1fr) auto;
  align-items: baseline;
  break-inside: avoid;
}

.line:not(.second_half) { break-after: avoid }
.second_half { margin-bottom: 0.3em }
.opens-stanza:not(:first-child) { margin-top: 1em }
.verse-number { color: var(--rubric); font-size: 0.7em; align-self: start; margin-top: 1.3em }

/* Rules set a response apart, since they print where a background may not. */
.response { background: color-mix(in srgb, var(--rubric) 5%, transparent) }
.response:has(> .cue) { padding-top: 0.2em; border-top: 1px solid var(--rubric) }
.response:not(:has(+ .response > .verse-number)) { padding-bottom: 0.35em; border-bottom: 1px solid var(--rubric) }
.cue { align-self: start; margin-top: 0.62em; color: var(--rubric) }

.interlude .cue { align-self: baseline; margin: 0 }
.interlude:has(.direction) { break-after: avoid }
.directions { grid-column: 2; display: flex; flex-wrap: wrap; gap: 0 0.6em; margin: 0.25em 0 0.1em }
.direction { color: var(--rubric); font-size: 0.7em; overflow-wrap: anywhere }

/* What wraps hangs further in than a second half does, so that the two can't be confused. */
.words { display: flex; flex-wrap: wrap; align-items: end; padding-left: 2.2em }
.word, .ending { display: flex; flex-wrap: wrap; align-items: end }
.words > :first-child { margin-left: -2.2em }
.second_half .words > :first-child { margin-left: -1.1em }
.spaced { margin-right: 0.27em }
.sign { margin-left: 0.35em; padding-bottom: 0.14em; color: var(--rubric) }
.aside { display: grid; margin-left: 0.35em; padding-bottom: 0.14em }
.aside.ahead { margin: 0 0.35em 0 0 }

.syllable {
  display: grid;
  justify-items: center;
  scroll-margin: 6rem 0 3rem;
  gap: 0;
  min-height: 0;
  padding: 0 0 0.14em;
  border-radius: 3px;
  background: none;
  color: inherit;
  font: inherit;
  cursor: pointer;
}

.syllable:is(:hover, .sounding) { background: var(--wash) }
.text { overflow-wrap: anywhere }
.accent .letters { font-weight: 700 }
.lead_in .letters { font-style: italic }
.continues .text::after { content: "·" / ""; color: var(--faint); margin: 0 0.02em }
.turn .text { margin-left: 0.08em; padding-left: 0.24em; border-left: 2px solid var(--rubric) }

.arrows { display: flex; align-items: end; gap: 0.1em; height: 0.62em }
.arrows svg { width: 0.46em; height: 0.46em; fill: none; stroke: var(--rubric); stroke-width: 1.5; stroke-linecap: round; stroke-linejoin: round }

/* The gaps between words move inside their syllables, so that the staff has no breaks. */
.with-notes .words { padding-left: 1.1em }
.with-notes :is(.word, .ending, .aside) { align-items: start; margin: 0 }
.with-notes .words > :first-child { margin-left: -1.1em }
.with-notes :is(.syllable, .aside) { padding-bottom: 0.3em }
.with-notes .sign ~ .aside { align-self: end }
.with-notes .text { padding-inline: 0.16em }
.with-notes .continues .text { padding-right: 0 }
.with-notes .continues .text::after { content: "-" / ""; margin: 0 0 0 0.16em }
.with-notes .sign { align-self: end; margin-left: 0.1em; padding-bottom: 0.3em }

.flag {
  grid-column: 2;
  justify-self: start;
  margin: 0.2em 0 0.3em;
  padding: 0.25em 0.7em;
  border-radius: 4px;
  background: var(--wash);
  color: var(--caution);
  font: 0.8rem/1.4 var(--font-sans);
}

/* The stresses are the editor's pencil marks, and aren't for the congregation. */
@media screen {
  .response { margin-inline: -0.4em; padding-inline: 0.4em }
  .hear { align-self: end; margin-right: -0.5rem; color: var(--faint) }
  .letters { position: relative }

  :is([aria-pressed="true"], .corrected) .letters::after {
    content: "";
    position: absolute;
    inset: auto calc(50% - 0.3em) -0.1em;
    border-bottom: 2px solid color-mix(in srgb, var(--faint) 65%, transparent);
  }

  .corrected .letters { color: var(--pencil) }
  .corrected .letters::after { border-color: var(--pencil) }
  .corrected[aria-pressed="false"] .letters::after { content: none }
}

@media (hover: hover) {
  .line:not(:hover, :focus-within) .hear { opacity: 0 }
}

@media print {
  .hear { display: none }
  .syllable.sounding { background: none }

  /* A word that stays on the reciting note is easier to read whole. */
  .line:not(.with-notes) .reciting.continues:has(+ .reciting) .text::after { content: none }

  .flag { padding: 0; background: none; color: var(--faint); font: italic 0.7em var(--book) }
}
