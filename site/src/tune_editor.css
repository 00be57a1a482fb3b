.editor { display: grid; grid-template-columns: minmax(0, 1fr); gap: 1.25rem }
.naming { display: grid; grid-template-columns: minmax(0, 1fr) auto; align-items: end; gap: 1rem }
.flat { padding-bottom: 0.45rem }
.half { display: grid; grid-template-columns: minmax(0, 1fr); gap: 0.55rem }
header { display: flex; align-items: center; gap: 0.3rem }
h3 { margin: 0 auto 0 0; font: 1.2rem var(--book) }

.score {
  --staff: 6.2rem;
  display: flex;
  flex-wrap: wrap;
  padding: 0.3rem 0.5rem;
  border: 1px solid var(--border);
  border-radius: var(--radius);
  background: var(--paper);
}

.counts { display: flex; flex-wrap: wrap; justify-content: space-between; gap: 0.5rem }
.stepper { display: flex; align-items: center; gap: 0.25rem; font-size: 0.875rem }
.stepper span { margin-right: 0.25rem }
output { width: 1.1rem; font-weight: 600; text-align: center }
.help { margin: 0; font-size: 0.875rem }
