.search { display: flex }
.search :global(input), select { height: 2.9rem; font-size: 1rem; background-color: var(--sheet) }
.search :global(input) { flex: 1; width: 0; min-width: 0 }
select { width: auto; margin-left: 0.5rem }
.suggestion { display: flex; flex: 1; align-items: baseline; justify-content: space-between; gap: 2rem }

@container (width < 20rem) {
  .search { flex-wrap: wrap; row-gap: 0.5rem }
  .search :global(input) { flex-basis: 100% }
  select { margin-left: 0 }
  .suggestion { flex-wrap: wrap; gap: 0 1rem }
}
