h2 { outline: none; overflow-wrap: anywhere; }
ul { margin: 0; padding: 0; list-style: none; }
#mark-changes li { display: flex; flex-wrap: wrap; gap: 0.15rem 0.35rem; margin: 0 0 0.4rem; }
#mark-changes b { flex: 0 0 10.5rem; }
#mark-changes li > span { display: flex; gap: 0.35rem; align-items: center; }
footer { display: flex; gap: 0.5rem; justify-content: end; margin: 0; }

@media (max-width: 600px) { #mark-changes b { flex-basis: 100%; } }
