.popup { max-width: 24rem; background: var(--sheet); border-radius: var(--radius); box-shadow: 0 2px 10px #0005 }

/* Even in a tall window, the page has to be able to scroll to keep a box still. */
@media screen {
  :global(main):has(#choice-status p) { min-height: 100vh }
}
