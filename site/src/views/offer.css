.offer { display: grid; align-content: start; justify-items: start; font-size: 0.875rem; line-height: 1.4 }
.wait { font: 700 1.15rem/1.35 var(--font-heading); color: var(--waiting) }
.ready .wait { color: var(--ready) }
.wait.unsuitable { color: var(--muted-foreground) }
.other-title { font-style: italic }
