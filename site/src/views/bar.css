.bar { display: inline-flex; gap: 0.5rem; align-items: center; white-space: nowrap; }
.track {
  width: clamp(2.5rem, 8vw, 8rem);
  height: 0.55rem;
  overflow: hidden;
  border-radius: 1rem;
  background: var(--well);
}
.fill { display: block; height: 100%; border-radius: inherit; }
.tone-native { background: var(--native); }
.tone-weed { background: var(--weed); }
.tone-reference { background: var(--reference); }
