.at-home { padding: 1.25rem 1.25rem 0.5rem }
h2 { font-size: 1.6rem }
ul { margin: 0.6rem 0 0; padding: 0; list-style: none }
button { flex: none }
.edition { font-size: 0.85rem }

.loan {
  display: flex;
  align-items: start;
  justify-content: space-between;
  gap: 1rem;
  margin: 0;
  padding-block: 0.75rem;
  border-top: 1px solid var(--rule);
}

@media (max-width: 44rem) {
  .at-home { padding: 1rem 1rem 0.25rem }
}

@container (width < 20rem) {
  .at-home { padding-inline: 0.6rem }
  .loan { flex-direction: column; gap: 0.5rem }
}

@media print {
  .at-home { display: none }
}
