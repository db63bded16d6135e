.standing { display: flex; flex-wrap: wrap; gap: 0.25rem 0.75rem; align-items: baseline; }
.standing strong { font: 600 1.6rem var(--serif); }

.itemized :global(td.excused) { color: var(--excused); }
.itemized :global(td.overlapped) { color: var(--overlapped); }
.itemized :global(td.counted) { font-weight: 700; }

button.title { padding: 0; text-align: start; text-decoration: underline dotted var(--overlapped); text-underline-offset: 3px; }
button.title:hover, button.title[aria-pressed="true"] { background: none; color: var(--counted); }
button.title[aria-pressed="true"] { font-weight: 600; text-decoration: none; }
