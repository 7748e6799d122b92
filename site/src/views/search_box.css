.search { display: grid; grid-template-columns: minmax(0, 1fr) auto; gap: 0.5rem }
.search :global(input), select { width: 100%; height: 2.9rem; font-size: 1rem; background-color: var(--sheet) }
.suggestion { display: flex; flex: 1; align-items: baseline; justify-content: space-between; gap: 2rem }
