ul { margin: 0.4rem 0 0; padding: 0; list-style: none }
p { font-size: 0.85rem }
.days { font-weight: 700; color: var(--waiting) }
label { font-weight: 400; white-space: nowrap }
.late, .unneeded { margin-top: 0.35rem }

.request {
  display: grid;
  grid-template-columns: 1fr 14rem;
  align-items: start;
  gap: 0.25rem 1rem;
  margin: 0;
  padding-block: 0.75rem;
  border-top: 1px solid var(--rule);
}

/* This keeps room for "Collected", so that ticking the box moves no line. */
.controls { display: flex; align-items: center; justify-content: space-between; height: 2.75rem }

@media (max-width: 44rem) {
  .request { grid-template-columns: 1fr }
}

@container (width < 20rem) {
  .controls { flex-direction: column; align-items: start; height: 4.5rem }
}

@media screen {
  .on-paper { display: none }
}

@media print {
  .request { grid-template-columns: 1fr auto; break-inside: avoid }
  .controls { display: none }
}
