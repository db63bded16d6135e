.banner {
  display: flex;
  flex-wrap: wrap;
  gap: 0.5rem 1rem;
  align-items: center;
  justify-content: space-between;
  margin-bottom: 1.75rem;
  padding: 0.5rem 0.6rem 0.5rem 1rem;
  border: 1px dashed var(--overlapped);
  border-radius: var(--radius);
}
