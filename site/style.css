@import "stet/look";

@palette { color: #9e2a22; gray: warm }

/* The sheet follows a service book: black for the words, and red for what to do with them. */
:root {
  --book: "Iowan Old Style", "Palatino Linotype", Palatino, Charter, Georgia, "Liberation Serif", serif;
  --font-heading: var(--book);
  --paper: light-dark(#fffdf7, #211d1a);
  --table: light-dark(#ebe4d6, #141210);
  --ink: light-dark(#241f1b, #efe7d9);
  --faint: light-dark(#756a5d, #a69b8c);
  --rubric: light-dark(#a82a20, #f08b7d);
  --pencil: light-dark(#1d5fa8, #84b8f3);
  --caution: light-dark(#7d4e00, #efc06a);
  --wash: light-dark(#f8ebc8, #45381d);
}

.top-bar {
  display: flex;
  flex-wrap: wrap;
  align-items: center;
  gap: 0.5rem;
  padding: 0.6rem 1.25rem;
  border-bottom: 1px solid var(--border);
  background: var(--background);
}

.top-bar h1 {
  display: flex;
  align-items: center;
  gap: 0.65rem;
  margin: 0 auto 0 0;
  font-size: 1.25rem;
  font-weight: 500;
  letter-spacing: 0;
}

.listen { min-width: 6rem }

.initial {
  display: grid;
  place-items: center;
  width: 2.1rem;
  height: 2.1rem;
  border-radius: 3px;
  background: #9e2a22;
  box-shadow: inset 0 0 0 2px #9e2a22, inset 0 0 0 3px #e6c27a;
  color: #fdf3dc;
  font-size: 1.05rem;
}

.side {
  display: flex;
  flex-direction: column;
  background: var(--background);
}

.side [role="tablist"] { flex: none; margin: 0; padding: 0.4rem 1.25rem 0 }

.panel {
  display: flex;
  flex: 1;
  flex-direction: column;
  max-height: 24rem;
  margin: 0;
  padding: 1rem 1.25rem;
  overflow-y: auto;
}

.lectern {
  --gutter: clamp(0.5rem, 2.5vw, 2rem);
  padding: 0 var(--gutter) 2rem;
  background: var(--table);
}

.storage-warning { position: sticky; bottom: 0; z-index: 2; margin: 0; border-radius: 0 }

@media screen and (min-width: 56rem) {
  .app {
    display: grid;
    grid-template: auto minmax(0, 1fr) / clamp(23.5rem, 32vw, 28rem) minmax(0, 1fr);
    height: 100dvh;
  }

  .top-bar, .storage-warning { grid-column: 1 / -1 }
  .side { border-right: 1px solid var(--border) }
  .panel { max-height: none }
  .lectern { overflow-y: auto; position: relative }
}

@media screen and (max-width: 40rem) {
  .top-bar { gap: 0.5rem 0.25rem; padding-inline: 0.75rem }
  .top-bar h1 { width: 100% }
  .top-bar h1 + button { margin-right: auto; padding-inline: 0.25rem }
  .listen { min-width: 0 }
  .panel, .side [role="tablist"] { padding-inline: 0.75rem }
}

@page { margin: 18mm }

@media print {
  :root { --paper: #fff; --ink: #000 }
  :root, body { background: none }
  .top-bar, .side, .storage-warning { display: none }
  .lectern { padding: 0; background: none }
}
