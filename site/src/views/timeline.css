.timeline {
  display: flex;
  flex: 1;
  gap: 0.5rem;
  align-items: center;
  justify-content: end;
  min-width: 0;
}

.primary { flex: none; min-width: 5.5rem; border-radius: 2rem; }

.years {
  display: flex;
  padding: 3px;
  overflow-x: auto;
  border-radius: 2rem;
  background: var(--well);
  scrollbar-width: thin;
}

.years button {
  flex: 1 0 auto;
  padding: 0.35rem 0.7rem;
  border-radius: 2rem;
  text-align: center;
  font-variant-numeric: tabular-nums;
}

.years button:focus-visible { outline-offset: 0; }
.years button:hover { background: var(--card); }
.years button[aria-pressed="true"] { background: var(--foreground); color: var(--card); }

@media (max-width: 800px) {
  .timeline { flex-basis: 100%; }
  .primary { min-width: 0; }
  .years { flex: 1; }
  .years button { flex-basis: 1.7rem; padding-inline: 0; font-size: 0.8rem; }
}

@media print {
  .years { flex-wrap: wrap; overflow: visible; border-radius: 1rem; }
  .years button { flex-basis: 2.6rem; }
}
