button.link { display: inline-flex; gap: 0.35rem; align-items: center; text-decoration: none; }
