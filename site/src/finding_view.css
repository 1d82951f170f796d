.finding { --gap: .6rem; grid-template-columns: minmax(0, 1fr); min-width: 0 }
h3 { display: flex; align-items: center; gap: .5rem; margin: 0; font-size: 1.05rem }
h3 :global(svg) { flex: none }
p { margin: 0 }
.named { max-height: 24rem; overflow-y: auto }
