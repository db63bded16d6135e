.issue-bar {
  display: flex;
  flex-wrap: wrap;
  gap: 0.5rem 1rem;
  align-items: center;
  margin-bottom: 1.75rem;
}

.issue-bar > p { margin-inline-end: auto; }
.segmented { display: flex; flex: 0 1 auto; flex-wrap: wrap; max-width: 100%; height: auto; }
.segmented > button { flex: none; }
