.sooner {
  padding: 0.3rem 0.55rem;
  border-radius: 4px;
  background: color-mix(in srgb, var(--ready) 10%, transparent);
  font-size: 0.82rem;
}

button { font-size: inherit; text-align: start; white-space: normal; text-decoration: underline }
