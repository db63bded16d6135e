.tab-bar {
  display: flex;
  flex-wrap: wrap;
  gap: 0.5rem;
  align-items: center;
  max-width: 70rem;
  margin: 0 auto;
  padding: 0.25rem 1rem 0.6rem;
}

.tab-bar :global([role="tablist"]) { margin-inline-end: auto; border: 0; box-shadow: none; }
main :global([role="tabpanel"]) { padding: 0; }

/* On a phone the buttons show only their icons, so that they fit beside the tabs. */
@media (max-width: 32rem) {
  .tab-bar { gap: 0.25rem; }
  .caption { position: absolute; width: 1px; overflow: hidden; clip-path: inset(50%); }
}
