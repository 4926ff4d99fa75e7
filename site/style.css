@import "stet/look";

@palette { color: #2c6b3f; gray: warm }

:root {
  --font-heading: "Iowan Old Style", "Palatino Linotype", Palatino, Georgia, "Liberation Serif", serif;
  --font-sans: -apple-system, "Segoe UI", Roboto, "Helvetica Neue", Arial, sans-serif;
  --paper: light-dark(#f6f2e9, #151511);
  --well: light-dark(#eae4d5, #2a2922);
  --native: light-dark(#2c7a45, #63c283);
  --weed: light-dark(#b8409c, #e685d0);
  --bare: light-dark(#ead9bd, #564833);
  --reference: light-dark(#56626b, #aab6bf);
  --meets: light-dark(#23733d, #63c283);
  --recovering: light-dark(#235f94, #9cc8f0);
  --recovering-soft: light-dark(#d8e8f6, #22394e);
  --stalled: light-dark(#b8451a, #f29468);
  --slipping: light-dark(#8c1630, #ff8fa6);
  scroll-padding-top: 4.5rem;
}

html, body { background: var(--paper); }
h1, h2, h3, p { margin: 0; }
h2 { font: 600 1.4rem / 1.25 var(--font-heading); }
h3 { font: 600 0.95rem var(--font-sans); }

.masthead, main { padding-inline: max(1.25rem, 50% - 46rem); }

.masthead {
  position: sticky;
  top: 0;
  z-index: 5;
  display: flex;
  flex-wrap: wrap;
  gap: 0.5rem 1rem;
  align-items: center;
  justify-content: space-between;
  padding-block: 0.6rem;
  border-bottom: 1px solid var(--well);
  background: var(--paper);
}

.masthead h1 { display: flex; gap: 0.4rem; align-items: center; font-size: 1.3rem; }
.masthead h1 svg { color: var(--native); }

main { display: grid; grid-template-columns: minmax(0, 1fr); gap: 1rem; padding-block: 1rem 2rem; }
.opening { display: flex; flex-wrap: wrap; gap: 0.6rem 1rem; align-items: center; }
.opening hgroup { flex: 1 1 54rem; }
.workbench { display: grid; grid-template-columns: minmax(0, 3fr) minmax(0, 2fr); gap: 1rem; }

.panel {
  display: flex;
  flex-direction: column;
  gap: 0.75rem;
  padding: 1rem;
  border: 1px solid var(--well);
  border-radius: 14px;
  background: var(--card);
}

dialog.sheet-file { display: grid; gap: 0.75rem; width: 36rem; }

.panel tr { --row-background: var(--card); }
.panel thead th { background: var(--card); }

/* A margin beside the pinned column would show the years that have scrolled under it. */
#scorecard { margin-inline: 0; padding-inline: 0; }

tbody button.link {
  display: inline-flex;
  gap: 0.35rem;
  align-items: center;
  text-decoration: none;
}
tbody button.link svg { margin: 0; }

.legend {
  display: flex;
  flex-wrap: wrap;
  gap: 0.3rem 0.75rem;
  margin: 0;
  padding: 0;
  color: var(--muted-foreground);
  font-size: 0.75rem;
}

.legend li { display: flex; gap: 0.3rem; align-items: center; margin: 0; }
.swatch { width: 0.7rem; height: 0.7rem; border-radius: 50%; }
.swatch.native { background: var(--native); }
.swatch.weed { background: var(--weed); }
.swatch.bush { width: 1.3rem; border-radius: 1rem; background: #1f4029; }
.swatch.bare { background: var(--bare); }

@media (max-width: 1000px) {
  :root { scroll-padding-top: 7rem; }
  .masthead, main { padding-inline: 0.6rem; }
  .workbench { grid-template-columns: minmax(0, 1fr); }
  .panel { padding: 0.7rem; }
}

@media print {
  /* Marks, swatches and bars are backgrounds, which a browser leaves out unless it's told. */
  :root { print-color-adjust: exact; }
  html, body, .masthead { background: none; }
  .panel:has(#scorecard) { break-inside: avoid; }
}
