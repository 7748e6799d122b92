header { display: flex; flex-wrap: wrap; align-items: end; justify-content: space-between; gap: 0.8rem }
h2 { font-size: 1.35rem }
ul { display: grid; gap: 0.6rem; margin: 0.6rem 0 0; padding: 0; list-style: none }

@media print {
  .not-today { display: none }
}
