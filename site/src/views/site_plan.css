.plan { position: relative; container-type: inline-size; user-select: none; }
.plan > svg {
  display: block;
  width: 100%;
  border-radius: var(--radius);
  cursor: crosshair;
  touch-action: none;
}
.hint {
  display: flex;
  gap: 0.4rem;
  align-items: center;
  color: var(--muted-foreground);
  font-size: 0.85rem;
}
.hint b { color: var(--foreground); }
.hint button { margin-inline-start: auto; }
.lasso {
  fill: light-dark(#ffffff40, #ffffff1a);
  stroke: var(--foreground);
  stroke-width: 2.5;
  stroke-dasharray: 7 5;
  stroke-linejoin: round;
}

.land {
  fill: light-dark(#e3c79f, #4d3d29);
  stroke: light-dark(#bd9d70, #6d593d);
  stroke-width: 1.5;
}
.land.undisturbed { fill: light-dark(#6f9d7c, #14281c); stroke: light-dark(#7da372, #39603f); }
.land.unseen { fill: url(#unseen); stroke: var(--input); stroke-dasharray: 5 5; }
.greening { fill: light-dark(#a2cd86, #2a5230); }

.label {
  pointer-events: none;
  position: absolute;
  translate: -50% -50%;
  font-size: clamp(0.56rem, 1.65cqw, 0.9rem);
}
.label > * {
  display: flex;
  gap: 0.4em;
  align-items: center;
  border-radius: 2em;
  white-space: nowrap;
}
.area {
  pointer-events: auto;
  padding: 0.2em 0.75em 0.2em 0.3em;
  background: var(--card);
  box-shadow: 0 1px 3px #0004;
  font-weight: 600;
}
.area:hover { background: var(--well); }
.area[aria-pressed="true"] { box-shadow: 0 0 0 2px var(--foreground); }
.stand { padding: 0.2em 0.75em; background: #1f4029; color: #eef6e8; font-style: italic; }

.legends {
  display: flex;
  flex-wrap: wrap;
  gap: 0.5rem 1.5rem;
  justify-content: space-between;
}

@container (max-width: 500px) {
  .label { translate: -50% -70%; }
  .stand { padding-inline: 0.4em; font-size: 0.9em; }
  .stand :global(svg) { display: none; }
}
