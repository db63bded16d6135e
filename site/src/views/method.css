dl { display: grid; grid-template-columns: repeat(auto-fit, minmax(13.5rem, 1fr)); gap: 1rem 2rem; margin: 0; }
dt { font-weight: 600; }
dd { margin: 0; color: var(--muted-foreground); }
