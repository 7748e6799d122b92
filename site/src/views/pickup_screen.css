header { display: flex; flex-wrap: wrap; align-items: end; justify-content: space-between; gap: 0.8rem }
h2 { font-size: 1.35rem }
ul { display: grid; gap: 0.6rem; margin: 0.6rem 0 0; padding: 0; list-style: none }

.toolbar { display: grid; flex: 1 }
.toolbar .row { grid-area: 1 / 1; place-content: end }
.toolbar :is(button, .button) { flex-shrink: 1; white-space: normal; font-variant-numeric: tabular-nums }
.room { visibility: hidden }
.room .button::after { content: attr(data-words) }

@media (max-width: 44rem) {
  .toolbar { flex-basis: 100% }
  .toolbar .row { place-content: start }
}

@media print {
  .toolbar, .not-today { display: none }
}
