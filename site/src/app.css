.masthead {
  display: flex;
  flex-wrap: wrap;
  align-items: center;
  justify-content: space-between;
  column-gap: 2rem;
  padding-inline: max(1rem, 50% - 38rem);
  background: #1d3b34;
  border-bottom: 3px solid #e2b04a;
}

.masthead a { display: flex; align-items: center; gap: 0.45rem; color: #f4ead2; text-decoration: none }
.masthead a:focus-visible { outline: 2px solid #e2b04a; outline-offset: -2px }
.name { font: 700 1.35rem var(--font-heading); padding-block: 0.7rem }
.name img { width: 2rem; height: 2rem }

.frame { display: flex; gap: 1rem 2.5rem; padding: 1.75rem max(1rem, 50% - 38rem); min-height: 85vh }
main { flex: 1; min-width: 0; display: flex; flex-direction: column; gap: 1.4rem }
footer { padding: 1rem 1rem 2rem; text-align: center; font-size: 0.85rem }

@media (max-width: 62rem) {
  .frame { flex-direction: column; padding-top: 1rem }
}
