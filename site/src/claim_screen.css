h1 { overflow-wrap: anywhere }
.evidence { display: grid; gap: .5rem }
.evidence p { margin: 0; font-size: 1.05rem }
.evidence p.muted { font-size: .9rem }
h2 { margin: 0 }
h2 small { margin-inline-start: .4rem; color: var(--muted-foreground); font-family: var(--font-sans); font-size: .85rem; font-weight: normal }
