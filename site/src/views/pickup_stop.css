.stop { display: grid; grid-template-columns: 19rem 1fr; gap: 1rem 2rem; padding: 1.25rem }
h2 { font-size: 1.6rem }
h3 { padding-bottom: 0.3rem; border-bottom: 1px solid var(--rule) }
ul { margin: 0; padding: 0; list-style: none }
.shelves { display: grid; align-content: start; gap: 1.1rem }

.pick { padding-top: 0.6rem }
label { display: flex; align-items: center; gap: 0.7rem; font-weight: 400 }
input { flex: none; width: 1.3rem; height: 1.3rem; margin: 0 }
.edition { font-size: 0.85rem }
.pick :global(.supplies) { margin-left: 2rem }
.taken strong { text-decoration: line-through; color: var(--muted-foreground) }

.mark {
  padding: 0.35rem 0.45rem;
  border: 1px solid var(--unsuitable);
  border-radius: 2px;
  background: var(--paper);
  font: 700 0.8rem ui-monospace, monospace;
  white-space: nowrap;
}

@media (max-width: 44rem) {
  .stop { grid-template-columns: 1fr; padding: 1rem }
}

@container (width < 20rem) {
  .stop { grid-template-columns: minmax(0, 1fr); padding-inline: 0.6rem }
  label { flex-wrap: wrap; row-gap: 0.3rem }
  label > :last-child { flex-basis: 100% }
  .pick :global(.supplies) { margin-left: 0 }
}

@media print {
  .stop { grid-template-columns: 13rem 1fr; break-inside: avoid }
}
