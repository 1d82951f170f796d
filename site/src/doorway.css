main { max-width: 28rem; padding-top: 7vh }
.masthead { margin-bottom: 1.5rem; text-align: center }
.masthead p { margin: 0 }
.masthead .wordmark { margin-top: 1rem; font-family: var(--font-heading); font-size: 2.5rem; font-weight: 700; line-height: 1.2 }
.emblem { display: flex; justify-content: center; gap: 6px }
.emblem i { box-sizing: border-box; width: 3.4rem; height: 4.5rem; border-radius: 2px 5px 5px 2px }
.emblem i:not(.parchment) { border: 1px dashed var(--muted-foreground) }
.emblem i:last-child { margin-inline-start: .9rem; rotate: 9deg; translate: 0 .3rem }
