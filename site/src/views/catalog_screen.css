h2 { font-size: 1.35rem; margin-bottom: 0.6rem }
h2 small { font: 400 0.85rem var(--font-sans); margin-left: 0.3rem }
.group-now h2 { color: var(--ready) }
section ul { display: grid; gap: 0.6rem; margin: 0; padding: 0; list-style: none }

.finder { display: grid; grid-template-columns: minmax(0, 1fr); gap: 0.7rem }
.subjects { display: flex; flex-wrap: wrap; gap: 0.35rem }

.subject {
  padding: 0.15rem 0.65rem;
  border: 1px solid var(--rule);
  border-radius: 1rem;
  color: inherit;
  font-size: 0.85rem;
  text-decoration: none;
  white-space: nowrap;
}

.subject:hover { border-color: var(--ready) }
.subject[aria-current] { background: var(--ready); color: var(--sheet) }
.summary { display: flex; flex-wrap: wrap; justify-content: space-between; gap: 0.3rem 1rem; margin-top: 0.3rem }

@media (max-width: 44rem) {
  .subjects { flex-wrap: nowrap; overflow-x: auto; padding-bottom: 0.3rem }
}
