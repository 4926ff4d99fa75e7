.timeline { display: flex; gap: 0.5rem; align-items: center; }
.primary { min-width: 5.5rem; border-radius: 2rem; }

.years { display: flex; flex: 1; padding: 3px; border-radius: 2rem; background: var(--well); }

.years button {
  flex: 1;
  padding: 0.35rem 0.7rem;
  border-radius: 2rem;
  text-align: center;
  font-variant-numeric: tabular-nums;
}

.years button:hover { background: var(--card); }
.years button[aria-pressed="true"] { background: var(--foreground); color: var(--card); }

@media (max-width: 800px) {
  .timeline { width: 100%; }
  .primary { min-width: 0; }
  .years button { min-width: 0; padding-inline: 0; font-size: 0.8rem; }
}
