.sheet-tools {
  position: sticky;
  top: 0;
  z-index: 1;
  display: flex;
  flex-wrap: wrap;
  align-items: center;
  gap: 0.5rem;
  margin: 0 calc(-1 * var(--gutter));
  padding: 0.65rem max(var(--gutter), 50% + var(--gutter) - 26rem);
  background: var(--table);
}

.hint { flex: 1 1 14rem; margin: 0; font-size: 0.9rem }
.sample { text-decoration: underline 2px var(--faint); text-underline-offset: 0.25em }
.short-lines { border-color: var(--caution); background: var(--wash); color: var(--caution) }
select { width: auto; min-height: 0; height: 1.9rem; padding-block: 0; font-size: 0.85rem }

@media print {
  .sheet-tools { display: none }
}
