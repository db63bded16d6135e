dialog.editor.wide { width: min(44rem, 100vw - 1.5rem); max-width: none; }

/* Notices are drawn inside the dialog, and one may name another customer. */
dialog.editor.wide { user-select: none; }
h2, .letter { user-select: text; }

.letter {
  margin-bottom: 1rem;
  padding: 1.25rem;
  border-radius: var(--radius);
  background: var(--desk);
  color: var(--foreground);
  font: 1.05rem/1.4 var(--serif);
  white-space: pre-wrap;
}
