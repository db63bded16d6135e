.level { display: grid; grid-template-columns: 1fr 1fr auto; gap: 0.75rem; align-items: start; }
.level input { width: 100%; min-width: 0; }
.level button { margin-top: 1.65rem; }
