figure { display: grid; gap: 0.2rem; margin: 0; }
figcaption { display: flex; flex-wrap: wrap; gap: 0 1rem; align-items: center; justify-content: space-between; font-size: 0.85rem; }
input { width: 9rem; }
svg { width: 100%; }
text { font-size: 11px; text-anchor: middle; fill: var(--muted-foreground); }

.blank { display: grid; place-items: center; aspect-ratio: 520 / 198; border: 1px dashed var(--input); border-radius: 10px; color: var(--muted-foreground); text-align: center; }
.beyond { fill: var(--paper); }
.grid { stroke: var(--well); }
.cut { stroke: var(--foreground); }
.cut-name { fill: var(--foreground); font-weight: 600; }

.restored { color: var(--native); }
.reference { color: var(--reference); }
polyline { fill: none; stroke: currentColor; stroke-width: 2.5; stroke-linejoin: round; }
.reference polyline { stroke-width: 2; stroke-dasharray: 5 3; }
.tail { opacity: 0.35; }
circle { fill: currentColor; stroke: var(--card); stroke-width: 1.5; }

@media (max-width: 500px) {
  text { font-size: 15px; }
  input { width: 100%; }
}
