.shelf { display: grid; grid-template-columns: repeat(auto-fill, minmax(min(22rem, 100%), 1fr)); gap: 1rem; padding: 0; list-style: none }
.shelf > li { position: relative; margin: 0; overflow-wrap: anywhere }
.shelf > li:hover { border-color: var(--primary) }
h2 { font-size: 1.3rem }
h2 a { color: inherit; text-decoration: none }

/* The title's link covers its whole card. */
h2 a::after { content: ""; position: absolute; inset: 0 }
