.tile {
  display: grid;
  grid-template-rows: auto auto 1fr;
  padding: 0.55rem 0.7rem 0.35rem;
  border-radius: 10px;
  background: var(--paper);
  --line: var(--native);
}
#tile-weed_cover { --line: var(--weed); }

.reading {
  display: flex;
  flex-wrap: wrap;
  gap: 0 0.5rem;
  align-items: baseline;
  justify-content: space-between;
}
strong { font-size: 1.45rem; font-variant-numeric: tabular-nums; line-height: 1.2; }
small, .standing { font-size: 0.75rem; }
.standing { color: var(--meets); font-weight: 600; }
.standing.missed { color: var(--stalled); }
.standing.unsure { color: var(--muted-foreground); }
