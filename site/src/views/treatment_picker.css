.picker { display: flex; flex-wrap: wrap; gap: 0.4rem; }
button { flex: auto; border-radius: 2rem; }
button[aria-pressed="true"] { background: var(--foreground); color: var(--card); }
