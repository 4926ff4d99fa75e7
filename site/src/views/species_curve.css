figure { display: grid; gap: 0.2rem; margin: 0; }

/* The slider has a column of its own, so that it keeps its size while the words beside it change. */
figcaption {
  display: grid;
  grid-template-columns: 22% 1fr;
  gap: 0 0.75rem;
  align-items: center;
  font-size: 0.85rem;
}

input { width: 100%; }
svg { width: 100%; overflow: visible; }
text { font-size: 11px; text-anchor: middle; fill: var(--muted-foreground); }

.blank {
  display: grid;
  place-items: center;
  aspect-ratio: 520 / 198;
  border: 1px dashed var(--input);
  border-radius: 10px;
  color: var(--muted-foreground);
  text-align: center;
}
.beyond { fill: var(--paper); }
.grid { stroke: var(--well); }
.cut { stroke: var(--foreground); }
.cut-name { fill: var(--foreground); font-weight: 600; }

.restored { color: var(--native); }
.reference { color: var(--reference); }
polyline { fill: none; stroke: currentColor; stroke-width: 2.5; stroke-linejoin: round; }
.reference polyline { stroke-width: 2; stroke-dasharray: 5 3; }
.tail { opacity: 0.35; }
circle { fill: currentColor; stroke: var(--card); stroke-width: 1.5; }

@media (max-width: 500px) {
  text { font-size: 15px; }
  figcaption { grid-template-columns: 1fr; }
}
