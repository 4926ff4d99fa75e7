header { display: grid; grid-template-columns: 1fr auto; align-items: start; }
#effort { grid-column: 1 / -1; min-height: 2lh; font-size: 0.85rem; }
.tiles { display: grid; grid-template-columns: repeat(2, minmax(0, 1fr)); gap: 0.6rem; }
small { font-size: 0.75rem; }
