.facts { display: grid; grid-template-columns: max-content 1fr; gap: .6rem 1.5rem; align-content: start; align-items: baseline }
.facts dt { margin: 0; color: var(--muted-foreground); font-weight: normal }
.facts dd { margin: 0; color: var(--foreground); overflow-wrap: anywhere }

.placement { --gap: .75rem; grid-template-columns: minmax(0, 1fr) }
.placement :is(h2, p) { margin: 0 }
