.mark {
  display: inline-grid;
  flex: none;
  place-items: center;
  width: 1.4em;
  height: 1.4em;
  border-radius: 50%;
  color: var(--card);
}

.mark :global(svg) { width: 0.95em; height: 0.95em; stroke-width: 3; }
.is-meets { background: var(--meets); }
.is-recovering { background: var(--recovering-soft); color: var(--recovering); }
.is-stalled { background: var(--stalled); border-radius: 25%; }
.is-slipping { background: var(--slipping); border-radius: 12% 12% 50% 50%; }
.is-too_few_plots, .is-not_surveyed { border: 1px dashed; color: var(--muted-foreground); }
