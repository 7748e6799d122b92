.toolbar { display: grid; flex: 1 }
.toolbar .row { grid-area: 1 / 1; place-content: end }
.toolbar :is(button, .button) { flex-shrink: 1; white-space: normal; font-variant-numeric: tabular-nums }
.room { visibility: hidden }
.room .button::after { content: attr(data-words) }

@media (max-width: 44rem) {
  .toolbar { flex-basis: 100% }
  .toolbar .row { place-content: start }
}

@media print {
  .toolbar { display: none }
}
