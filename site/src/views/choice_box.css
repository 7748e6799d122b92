.choice, .room { justify-self: start; padding-block: 0.2rem; font-weight: 400; white-space: nowrap }
.room { box-sizing: content-box; height: 1lh }

/* Even in a tall window, hold_still has to be able to scroll the page. */
@media screen {
  :global(main:has(#choice-status p)) { min-height: 100vh }
}
