h1 { overflow-wrap: anywhere }
.evidence { display: grid; gap: .5rem }
.evidence p { margin: 0; font-size: 1.05rem }
.evidence p.muted { font-size: .9rem }
h2 { margin: 0 }
h2 small { margin-inline-start: .4rem; color: var(--muted-foreground); font-family: var(--font-sans); font-size: .85rem; font-weight: normal }

.record { margin: .75rem 0 0; padding: 0; list-style: none }
.record li { position: relative; margin: 0; padding: 0 0 1.1rem 1.25rem }
.record li::before { content: ""; position: absolute; inset: .4rem auto auto 0; width: 9px; height: 9px; border-radius: 50%; background: var(--muted-foreground) }
.record li:not(:last-child)::after { content: ""; position: absolute; inset: 1.2rem auto -.15rem 4px; width: 1px; background: var(--border) }
