.year-mark {
  display: grid;
  place-items: center;
  width: 2rem;
  height: 2rem;
  margin-block: -0.25rem;
  border-radius: 8px;
  font-size: 1rem;
}
.year-mark:hover { background: var(--well); }
.this-year { box-shadow: inset 0 0 0 1.5px var(--foreground); }

/* Paper can't scroll, so up to 24 years have to fit across it. */
@media print {
  :global(#scorecard.many-years) { font-size: 0.7rem; }
  :global(#scorecard.many-years :is(table, th, td, small)) { font-size: inherit; }
  :global(#scorecard.many-years :is(th, td)) { padding-inline: 2px; }
  :global(#scorecard.many-years :is(th > span, small)) { writing-mode: vertical-rl; }
  :global(.many-years) .year-mark { width: auto; font-size: 0.7rem; }
}
