.desk { display: grid; grid-template-columns: minmax(0, 1fr); gap: 2rem 3rem; align-items: start }
.preview { grid-template-columns: minmax(0, 1fr) }
.preview h2 { margin: 0 }
.distance { display: grid; grid-template-columns: 1fr auto; gap: .35rem .5rem; align-items: end }
.distance button { grid-column: 2 }
.distance small { grid-column: 1 / -1 }
footer small { align-self: center; margin-inline-end: auto }

@media (min-width: 60rem) {
  .desk { grid-template-columns: 22rem minmax(0, 1fr) }
}
