.opening { display: flex; gap: 2px }
figure { flex: 1 1 0; min-width: 0; margin: 0; padding: .8rem 1rem; border: 1px solid var(--parchment-edge); border-radius: 1px 6px 6px 1px; background: var(--parchment); color: var(--ink); overflow-wrap: anywhere }
figure.verso { border-radius: 6px 1px 1px 6px; text-align: end }
figcaption { color: inherit; font-size: .8rem; opacity: .85 }
figure p { margin: .2rem 0 0 }
.quoted { font-size: 1.2rem }
.unread { opacity: .7 }
.between { align-self: center; width: 4.5rem; margin: 0; color: var(--muted-foreground); font-size: .8rem; text-align: center }
figure :global(.photo) { margin-top: .6rem }
