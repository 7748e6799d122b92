.masthead {
  display: flex;
  flex-wrap: wrap;
  align-items: center;
  justify-content: space-between;
  column-gap: 2rem;
  padding-inline: max(1rem, 50% - 38rem);
  background: #1d3b34;
  border-bottom: 3px solid #e2b04a;
}

.masthead a { display: flex; align-items: center; gap: 0.45rem; color: #f4ead2; text-decoration: none }
.masthead a:focus-visible { outline: 2px solid #e2b04a; outline-offset: -2px }
.name { font: 700 1.35rem var(--font-heading); padding-block: 0.7rem }
.name img { width: 2rem; height: 2rem }

nav { display: flex; align-self: stretch }
nav a { padding: 0.6rem 1rem; white-space: nowrap }
nav a:hover, nav a[aria-current] { background: #ffffff1a }
nav a[aria-current] { box-shadow: inset 0 -3px #e2b04a }
.count { padding: 0 0.45rem; border-radius: 1rem; background: #e2b04a; color: #1d3b34; font-size: 0.8rem; font-weight: 700 }

.frame { display: flex; gap: 1rem 2.5rem; padding: 1.75rem max(1rem, 50% - 38rem); min-height: 85vh }
main { flex: 1; min-width: 0; display: flex; flex-direction: column; gap: 1.4rem; outline: none }
footer { padding: 1rem 1rem 2rem; text-align: center; font-size: 0.85rem }

@media (max-width: 62rem) {
  .frame { flex-direction: column; padding-top: 1rem }
}

@media (max-width: 44rem) {
  nav { flex: 1 0 100%; flex-wrap: wrap }
  nav a { flex: auto; justify-content: center; padding-inline: 0.3rem }
}

/* Four links fit one row of a phone without their icons. */
@media (max-width: 28rem) {
  nav { margin-inline: -1rem }
  nav a { font-size: 0.85rem }
  nav :global(svg) { display: none }
}

@container (width < 20rem) {
  .masthead, .frame { padding-inline: 0.5rem }
  nav { margin-inline: -0.5rem }
  nav a { flex-basis: 40%; padding-inline: 0.1rem }
}

@media print {
  .masthead { display: none }
}
