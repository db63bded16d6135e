.terms, .tiles {
  display: grid;
  grid-template-columns: repeat(auto-fill, minmax(min(17rem, 100%), 1fr));
  gap: 0.75rem;
  margin: 0;
  padding: 0;
  list-style: none;
}

.terms { grid-template-columns: repeat(auto-fit, minmax(14rem, 1fr)); }
.terms dt { color: var(--muted-foreground); font-size: 0.8rem; }
.terms dd { margin: 0; font: 600 1.8rem var(--serif); }

.tiles > li { padding: 0.4rem 1rem; border: 1px solid var(--border); border-radius: var(--radius); }
.tiles header { display: flex; align-items: center; justify-content: space-between; margin-inline-end: -0.5rem; }
.tiles strong { overflow-wrap: anywhere; }

.level {
  display: flex;
  align-items: center;
  justify-content: space-between;
  padding-block: 0.4rem;
  border-top: 1px solid var(--border);
}
