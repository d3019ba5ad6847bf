.tally { display: grid; gap: 0.2rem; margin: auto 0 0 }
.tally div { display: flex; justify-content: space-between; align-items: baseline }
dt { color: var(--faint); font-weight: normal }
dd { margin: 0; font-variant-numeric: tabular-nums }
.total { margin-top: 0.2rem; padding-top: 0.4rem; border-top: 1px solid var(--edge) }
