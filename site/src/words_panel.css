.words-panel {
  display: flex;
  flex: 1;
  flex-direction: column;
  gap: 1rem;
}

.text { flex: 1; grid-template-rows: auto 1fr }

textarea {
  field-sizing: fixed;
  min-height: 9rem;
  max-height: none;
  height: 100%;
  font: 1.05rem/1.5 var(--book);
  resize: none;
}

details { font-size: 0.875rem }
ul { margin: 0.5rem 0 0; padding-left: 1.1rem; color: var(--muted-foreground) }
li + li { margin-top: 0.3rem }
