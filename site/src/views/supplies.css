.supplies { display: flex; flex-wrap: wrap; align-items: center; gap: 0.35rem; margin-top: 0.35rem; font-size: 0.85rem }

.supplied {
  display: inline-flex;
  align-items: center;
  padding-left: 0.6rem;
  border-radius: 1rem;
  background: color-mix(in srgb, var(--ready) 12%, transparent);
}

.supplied button { display: grid; place-items: center; width: 1.6rem; height: 1.6rem; border-radius: 50% }
.supplied button:hover { background: var(--rule) }

@media print {
  .supplied button { visibility: hidden; width: 0.6rem }
}
