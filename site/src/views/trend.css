svg { width: 100%; margin-top: 0.3rem; overflow: visible; }
footer {
  display: flex;
  justify-content: space-between;
  color: var(--muted-foreground);
  font-size: 0.7rem;
}
.target { font-weight: 600; }

.on-target { fill: var(--meets); opacity: 0.1; }
.target-line { stroke: var(--meets); stroke-dasharray: 2 3; }
.floor { stroke: var(--input); opacity: 0.5; }
.step, circle { stroke: var(--line); stroke-width: 1.75; }
circle { fill: var(--line); }
circle.partial { fill: var(--card); }
