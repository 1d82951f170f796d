h1 { overflow-wrap: anywhere }
.sections { display: flex; gap: 1.5rem; margin-top: .75rem; border-bottom: 1px solid var(--border) }
.sections a { padding-block: .6rem; margin-bottom: -1px; border-bottom: 2px solid transparent; color: var(--muted-foreground); font-weight: 500; text-decoration: none; white-space: nowrap }
.sections a:hover { color: var(--foreground) }
.sections a[aria-current] { border-color: var(--primary); color: var(--foreground) }

.back { display: flex; align-items: center; gap: .4rem; width: fit-content; color: var(--muted-foreground); text-decoration: none }
.back:hover { color: var(--foreground) }
.sections .badge { margin-inline-start: .4rem }
