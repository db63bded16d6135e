section :global(td.due) { font-weight: 700; }

/* The bar runs from the level that was reached to the next, which is the post at its end. */
.ladder {
  width: 11rem;
  max-width: 100%;
  height: 0.45rem;
  margin-top: 0.3rem;
  border-inline-end: 2px solid var(--foreground);
  background: var(--desk);
}

.ladder > div { height: 100%; background: var(--overlapped); }
.ladder.close > div { background: var(--counted); }
