.discussion { display: grid; gap: 1rem; padding-top: 1.5rem; border-top: 1px solid var(--border) }
h2, form, p { margin: 0 }
article { display: grid; grid-template-columns: auto minmax(0, 1fr) auto; gap: .75rem; align-items: start }
small { display: inline; margin-inline-start: .5rem }
