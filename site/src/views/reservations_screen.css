.toolbar { justify-content: space-between }
label { display: flex; align-items: center; gap: 0.6rem }
select { width: auto; background-color: var(--sheet) }

section.sheet { padding: 1.25rem 1.25rem 0.5rem }
h2 { font-size: 1.6rem }
h3 { margin-top: 1rem }
.date { color: inherit; font-weight: 600 }
ul { display: grid; gap: 0.6rem; margin: 0.6rem 0 0; padding: 0; list-style: none }

@media (max-width: 44rem) {
  section.sheet { padding: 1rem 1rem 0.25rem }
}

@container (width < 20rem) {
  section.sheet { padding-inline: 0.6rem }
  label { flex-wrap: wrap }
}

@media print {
  .toolbar, .no-copy :global(.actions), .no-copy :global(.sooner) { display: none }
  hgroup, h2, h3 { break-after: avoid }
  .no-copy :global(.work) { break-inside: avoid }
}
