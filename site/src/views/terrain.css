path { fill: none; }
text { text-anchor: middle; font-size: 13px; fill: var(--muted-foreground); }

.ground { fill: light-dark(#f0e8d6, #24221c); }
.contour { stroke: light-dark(#e0d4b9, #322f26); stroke-width: 1.2; }
.hatching { stroke: light-dark(#cbc1aa, #4a463b); stroke-width: 2; }
.road { stroke: light-dark(#fbf8f0, #3a372e); stroke-width: 8; }
.creek { stroke: light-dark(#9cc3d1, #35596a); stroke-width: 5; }
.bench { fill: light-dark(#8a6a4420, #0000002a); stroke: light-dark(#c3ae8a, #474132); }
.lake { fill: light-dark(#9cc3d1, #2c4d5c); }
.lake-name { font: italic 17px var(--font-heading); fill: light-dark(#27505f, #b3d4e0); }
.compass path { stroke: var(--muted-foreground); stroke-width: 1.5; }
