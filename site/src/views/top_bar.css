.top-bar {
  display: flex;
  flex-wrap: wrap;
  gap: 0.25rem 1rem;
  align-items: center;
  max-width: 70rem;
  margin: 0 auto;
  padding: 0.75rem 1rem 0.25rem;
}

.name {
  display: flex;
  gap: 0.6rem;
  align-items: center;
  margin: 0 auto 0 0;
  font: 600 1.2rem var(--serif);
}

.row { margin-top: 0.75rem; }
.month { display: flex; align-items: center; }
.month output { min-width: 8.5rem; font-weight: 600; text-align: center; }

@media (max-width: 38rem) {
  .top-bar { gap: 0; }
  .name { font-size: 1.05rem; }
  .month { flex-basis: 100%; justify-content: space-between; order: 1; }
}
