h2 { font-size: 1.35rem; margin-bottom: 0.6rem }
h2 small { font: 400 0.85rem var(--font-sans); margin-left: 0.3rem }
.group-now h2 { color: var(--ready) }
section ul { display: grid; gap: 0.6rem; margin: 0; padding: 0; list-style: none }
