.copies { --row-background: var(--sheet); margin-inline: 0 }
.cell { display: grid; gap: 0.15rem; padding-block: 0.2rem }
.unticked { color: var(--muted-foreground); --waiting-fill: var(--unsuitable) }
.unticked .days { font-weight: 400 }
.ready { color: var(--ready) }
.method { font-size: 0.85rem }

.timeline { display: flex; width: min(18rem, 45vw); height: 0.6rem }
.timeline span { border-right: 1px solid var(--sheet); border-radius: 2px }
.loan { background: var(--waiting-fill) }

.queued {
  background: repeating-linear-gradient(-45deg, var(--waiting-fill) 0 2px, transparent 2px 5px);
  box-shadow: inset 0 0 0 1px var(--waiting-fill);
}
