.disc { fill: var(--card); }
.unseen .disc { fill-opacity: 0.6; stroke: var(--input); stroke-dasharray: 3 3; }
:global(.narrowed) .selected .disc { stroke: var(--foreground); stroke-width: 2.5; }

/* A touch goes to the nearest thing that reacts to it, which without this is the area's label. */
.plot:active { opacity: 0.8; }

.aside circle { scale: 0.65; }
.arc { fill: none; stroke-width: 7; }
.arc.bare { stroke: var(--bare); }
.arc.weeds { stroke: var(--weed); }
.arc.natives { stroke: var(--native); }
.sighting { fill: var(--native); }
.sighting.weed { fill: var(--weed); }
