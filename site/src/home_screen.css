.shelf { display: grid; grid-template-columns: repeat(auto-fill, minmax(min(22rem, 100%), 1fr)); gap: 1rem; padding: 0; list-style: none }
.shelf > li { position: relative; margin: 0; overflow-wrap: anywhere }
.shelf > li:hover { border-color: var(--primary) }
h2 { font-size: 1.3rem }
h2 a { color: inherit; text-decoration: none }

/* The title's link covers its whole card. */
h2 a::after { content: ""; position: absolute; inset: 0 }

.shelf > li { display: flex; flex-direction: column; gap: 1rem }
.summary { margin-top: auto }
.miniature { display: flex; gap: 3px; overflow: hidden; mask-image: linear-gradient(to left, transparent, #000 3rem) }
.miniature i { flex: none; box-sizing: border-box; width: 1.6rem; height: 2.2rem; border: 1px solid var(--parchment-edge); border-radius: 2px; background: var(--parchment) }
.miniature i.missing { border: 1px dashed var(--muted-foreground); background: none; opacity: .6 }
