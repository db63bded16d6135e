section :global(td.due) { font-weight: 700; }

/* The words give way, so that the sums and the letter buttons stay in sight. */
section :global(td.wrap) { min-width: 5.25rem; overflow-wrap: anywhere; }
section :global(th) { white-space: normal; }

/* The bar runs from the level that was reached to the next, which is the post at its end. */
.ladder {
  max-width: 11rem;
  height: 0.45rem;
  margin-top: 0.3rem;
  border-inline-end: 2px solid var(--foreground);
  background: var(--desk);
}

.ladder > div { height: 100%; background: var(--overlapped); }
.ladder.close > div { background: var(--counted); }
