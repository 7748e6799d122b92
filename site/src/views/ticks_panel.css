aside {
  position: sticky;
  top: 1rem;
  flex: 0 0 15.5rem;
  align-self: start;
  max-height: calc(100dvh - 2rem);
  overflow-y: auto;
  padding: 1rem;
}

.ticks { display: grid; gap: 0.85rem }
h2 { font-size: 1.2rem }
fieldset { display: grid; gap: 0.15rem; margin: 0; padding: 0; border: 0 }
legend { margin: 0 0 0.3rem; padding: 0 }
.tick { display: flex; align-items: center }
.tick label { flex: 1; font-weight: 400 }
.gain { font-size: 0.8rem; font-weight: 700; color: var(--ready) }
.tally { display: grid; gap: 0.35rem; padding-top: 0.75rem; border-top: 1px solid var(--rule); font-size: 0.875rem }
.opener { display: none }
.done { width: 100%; margin-top: 0.5rem }

@media (max-width: 62rem) {
  aside { display: none }
  .opener { display: inline-flex; white-space: normal }
  fieldset { grid-template-columns: 1fr 1fr; gap: 0.6rem 1.5rem }
}

@container (width < 20rem) {
  fieldset { grid-template-columns: 1fr }
}

@media print {
  aside, .opener { display: none }
}
