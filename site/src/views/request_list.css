ul { margin: 0.4rem 0 0; padding: 0; list-style: none }
strong { display: block; font: 700 1.15rem/1.2 var(--font-heading) }
p { font-size: 0.85rem }
.days { font-weight: 700; color: var(--waiting) }
.late { margin-top: 0.35rem }

.request {
  margin: 0;
  padding-block: 0.75rem;
  border-top: 1px solid var(--rule);
}
