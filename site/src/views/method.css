header { display: flex; gap: 1rem; align-items: center; justify-content: space-between; }
dl { display: block; margin: 0; }
dt { margin-top: 1rem; color: var(--foreground); font-weight: 600; }
dd { margin: 0.15rem 0 0; color: var(--muted-foreground); }
dd + dd { margin-top: 0.5rem; }
pre { margin: 0.5rem 0 0; }
