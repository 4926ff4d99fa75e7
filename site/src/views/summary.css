h2 { font: 600 clamp(1.25rem, 2vw, 1.7rem) / 1.2 var(--font-heading); }

#explanation {
  display: flex;
  gap: 0.5rem;
  align-items: start;
  min-height: 2lh;
  font-size: 0.85rem;
}

/* The headline's length changes with the year, which mustn't move the plan about. */
@media (max-width: 1000px) { h2 { min-height: 2lh; } }
@media (max-width: 500px) { h2 { min-height: 3lh; } }
