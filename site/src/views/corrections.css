.notice {
  margin-bottom: 1rem;
  padding: 0.75rem 1rem;
  border-inline-start: 3px solid var(--counted);
  border-radius: var(--radius);
  background: color-mix(in srgb, var(--counted) 8%, var(--paper));
  overflow-wrap: anywhere;
}

.differences { display: grid; gap: 0.75rem; }
.differences header { display: flex; flex-wrap: wrap; gap: 0.5rem 1rem; align-items: center; justify-content: space-between; }
.differences header button { border: 1px solid var(--border); background: var(--paper); }
ul { margin: 0; padding: 0; list-style: none; }
