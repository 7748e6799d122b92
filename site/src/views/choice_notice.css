.popup { max-width: 24rem; background: var(--sheet); border-radius: var(--radius); box-shadow: 0 2px 10px #0005 }
