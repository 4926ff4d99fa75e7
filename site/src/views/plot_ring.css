.disc { fill: var(--card); }
.unseen .disc { fill-opacity: 0.6; stroke: var(--input); stroke-dasharray: 3 3; }
:global(.narrowed) .selected .disc { stroke: var(--foreground); stroke-width: 2.5; }
.plot.faded { opacity: 0.45; }
.arc { fill: none; stroke-width: 7; transition: stroke-dasharray 0.5s; }
.arc.bare { stroke: var(--bare); }
.arc.weeds { stroke: var(--weed); }
.arc.natives { stroke: var(--native); }
.sighting { fill: var(--native); }
.sighting.weed { fill: var(--weed); }
