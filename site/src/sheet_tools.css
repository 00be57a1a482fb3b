.sheet-tools {
  position: sticky;
  top: 0;
  z-index: 1;
  display: flex;
  flex-wrap: wrap;
  align-items: center;
  gap: 0.5rem;
  margin: 0 calc(-1 * var(--gutter));
  padding: 0.65rem max(var(--gutter), 50% + var(--gutter) - 26rem);
  background: var(--table);
}

.hint { display: flex; flex: 1 1 auto; flex-wrap: wrap; align-items: center; gap: 0.4rem; font-size: 0.9rem }
.segmented { background: color-mix(in srgb, var(--ink) 8%, transparent) }
.stress { text-decoration: underline 2px var(--faint); text-underline-offset: 0.25em }
.flag-count { border-color: var(--caution); background: var(--wash); color: var(--caution) }
select { width: auto; min-height: 0; height: 1.9rem; padding-block: 0; font-size: 0.85rem }

@media print {
  .sheet-tools { display: none }
}
