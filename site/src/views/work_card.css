.work { display: grid; grid-template-columns: auto 1fr 17rem; gap: 0.8rem 1.2rem; padding: 1rem }
.about { display: flex; flex-direction: column; gap: 0.25rem; min-width: 0 }
h3 { font-size: 1.25rem; line-height: 1.2 }
h3 a { color: inherit; text-decoration: underline var(--rule) 2px; text-underline-offset: 3px }
h3 a:hover { text-decoration-color: var(--ready) }
.blurb { font-size: 0.9rem }
.actions { --gap: 0.4rem 0.9rem; margin-top: auto; padding-top: 0.35rem }

.getting {
  display: grid;
  align-content: space-between;
  gap: 0.6rem;
  padding-left: 1.2rem;
  border-left: 1px dashed var(--rule);
}

@media (max-width: 44rem) {
  .work { grid-template-columns: auto 1fr }
  .getting { grid-column: 1 / -1; padding: 0.7rem 0 0; border-left: 0; border-top: 1px dashed var(--rule) }
}

@container (width < 20rem) {
  .work { --cover-width: 16vw; grid-template-columns: auto minmax(0, 1fr); gap: 0.4rem 0.6rem; padding-inline: 0.6rem }
  .about { display: contents }
  .about > :global(:not(h3)) { grid-column: 1 / -1 }
  h3 { align-self: center }
}
