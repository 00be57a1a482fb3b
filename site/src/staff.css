/* A staff is 58 units high, and --staff is that height on the page. */
.staff {
  display: block;
  width: calc(var(--staff, 2.7em) * var(--width) / 58 + 1px);
  height: var(--staff, 2.7em);
  fill: var(--ink);
}

.notes { min-width: 100% }
path { fill: none; stroke: var(--ink); stroke-linecap: round }
.lines { stroke: color-mix(in srgb, var(--rubric) 45%, var(--paper)); stroke-width: 1; vector-effect: non-scaling-stroke; shape-rendering: crispEdges }
.clef { stroke-width: 1.5 }
.flat, .slur, .ledger { stroke-width: 1.1 }
.breve { stroke-width: 1.7; stroke-linecap: butt }
.tick { stroke: var(--rubric); stroke-width: 1.6 }
.accent { fill: var(--rubric) }
.reciting { fill: var(--faint) }

.tune-staff { display: flex; max-width: 100% }
.tune-staff > .staff { flex: none }
.phrase { position: relative; display: flex; flex: 1 1 auto; min-width: 0 }
.phrase > .staff { flex: 1 1 auto; min-width: 0 }

/* The bar line runs from the top line of the staff to the bottom one. */
.phrase::after {
  content: "";
  position: absolute;
  inset: calc(100% * 10 / 58) 0 calc(100% * 16 / 58) auto;
  border-right: 1px solid var(--ink);
}

.phrase:last-child::after { border-right: 4px double var(--ink) }
