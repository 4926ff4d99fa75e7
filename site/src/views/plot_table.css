button[aria-pressed="true"] :global(svg) { fill: currentColor; }
