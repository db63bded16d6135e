dialog.editor.wide { width: min(44rem, 100vw - 1.5rem); max-width: none; }

.letter {
  margin-bottom: 1rem;
  padding: 1.25rem;
  border-radius: var(--radius);
  background: var(--desk);
  color: var(--foreground);
  font: 1.05rem/1.4 var(--serif);
  white-space: pre-wrap;
}
