@import "stet/look";

@palette { color: #1f6650; gray: warm }

:root {
  --font-heading: "Iowan Old Style", "Palatino Linotype", Palatino, Georgia, "Liberation Serif", serif;
  --radius: 6px;
  --paper: light-dark(#f7f2e7, #171613);
  --sheet: light-dark(#fffdf8, #22201c);
  --rule: light-dark(#e0d6c1, #3a362e);
  --wood: light-dark(#a98a5f, #6d5939);
  --ready: light-dark(#1f6f4f, #63c79b);
  --waiting: light-dark(#96560a, #e8b45c);
  --waiting-fill: light-dark(#e2a93f, #b98528);
  --unsuitable: light-dark(#a59b88, #756e60);
}

:root, body { background: var(--paper) }
h1, h2, h3, p { margin: 0 }
h1, h2, h3 { font-family: var(--font-heading); letter-spacing: 0 }
h1 { font-size: clamp(1.7rem, 4vw, 2.4rem); line-height: 1.1 }
hgroup p { margin-top: 0.4rem; font-size: 1rem }

.sheet {
  background: var(--sheet);
  border: 1px solid var(--rule);
  border-radius: 8px;
}

/* A work that the focus has followed stops clear of the window's edge, and of the toasts. */
[id^="work-"], #verdict { scroll-margin-block: 1rem 6rem }

.empty { gap: 0.8rem; overflow-wrap: anywhere }
.empty button { white-space: normal }

.eyebrow {
  font: 700 0.72rem var(--font-sans);
  letter-spacing: 0.09em;
  text-transform: uppercase;
  color: var(--muted-foreground);
}

.volume-title { display: block; font: 700 1.15rem/1.2 var(--font-heading) }

button:not(.primary, .link, .plain, th *) { box-shadow: inset 0 0 0 1px var(--rule) }

a.quiet { color: inherit; text-decoration: none }
a.quiet:hover { text-decoration: underline }

/* Large type leaves a phone under 20rem wide. Each sheet then stacks what was side by side. */
@media screen {
  body { container-type: inline-size }
}

@container (width < 20rem) {
  main { overflow-wrap: break-word }
  button, .button { max-width: 100%; white-space: normal }
  .empty { padding-inline: 0.6rem }
  .toast { flex-wrap: wrap; justify-content: space-between }
  .toast > :first-child { flex-basis: 100% }
}
