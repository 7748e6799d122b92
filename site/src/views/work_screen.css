header { --cover-width: 9rem; display: grid; grid-template-columns: auto 1fr 17rem; align-items: start; gap: 1rem 1.5rem }
section { display: grid; grid-template-columns: minmax(0, 1fr); gap: 0.6rem }
h2 { font-size: 1.35rem }
ol { margin: 0.4rem 0 0 }

.about { display: grid; gap: 0.55rem }
.blurb { font: italic 1.2rem/1.35 var(--font-heading) }
.actions { --gap: 0.4rem 0.9rem }
.verdict { display: grid; gap: 0.5rem; padding: 1rem }
.expected { font-size: 0.875rem; font-weight: 700 }
.omnibus { padding: 1rem }

@media (max-width: 44rem) {
  header { --cover-width: 5.5rem; grid-template-columns: auto 1fr; column-gap: 1rem }
  .verdict { grid-column: 1 / -1 }
}

@container (width < 20rem) {
  header { grid-template-columns: minmax(0, 1fr) }
  .verdict, .omnibus { padding-inline: 0.6rem }
}
