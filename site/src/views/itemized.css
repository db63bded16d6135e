.standing { display: flex; flex-wrap: wrap; gap: 0.25rem 0.75rem; align-items: baseline; }
.standing strong { font: 600 1.6rem var(--serif); }

.itemized :global(td.excused) { color: var(--excused); }
.itemized :global(td.overlapped) { color: var(--overlapped); }
.itemized :global(td.counted) { font-weight: 700; }
