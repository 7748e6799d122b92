.series { --cover-width: 6.2rem; display: grid; grid-template-columns: 1fr 17rem; gap: 1rem; padding: 1.1rem }
h2 { font-size: 1.35rem }
h2 small { margin-left: 0.3rem; font: 400 0.85rem var(--font-sans); white-space: nowrap }
h3 { font-size: 1.25rem; line-height: 1.2 }

ol { display: flex; flex-wrap: wrap; row-gap: 1.2rem; margin: 1.1rem 0 0; padding: 0; list-style: none }
li { display: grid; justify-items: center; gap: 0.45rem; margin: 0 }
li > a { padding-inline: 1rem; border-bottom: 6px solid var(--wood); text-decoration: none }
li :global(.cover) { transition: translate 0.2s, opacity 0.2s }
.finished :global(.cover) { opacity: 0.4 }
.next :global(.cover) { translate: 0 -7px; outline: 3px solid var(--waiting-fill) }

.up-next {
  display: grid;
  align-content: center;
  justify-items: start;
  gap: 0.5rem;
  padding-left: 1.2rem;
  border-left: 1px dashed var(--rule);
}

@media (max-width: 44rem) {
  .series { --cover-width: 5.4rem; grid-template-columns: 1fr }
  li > a { padding-inline: 0.6rem }
  .up-next { padding: 0.8rem 0 0; border-left: 0; border-top: 1px dashed var(--rule) }
}

@container (width < 20rem) {
  .series { padding-inline: 0.6rem; overflow-wrap: anywhere }
}
