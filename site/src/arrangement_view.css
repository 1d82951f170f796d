/* The trays share no edge or scale, so that they don't read as a sequence. */
.trays { display: flex; flex-wrap: wrap; justify-content: space-around; align-items: start; gap: 1.5rem; padding: 1.5rem; border-radius: calc(var(--radius) * 2); background: var(--muted) }
.piece, .loose { box-sizing: border-box; min-width: 0; max-width: 100%; margin: 0; padding: .9rem 1rem .5rem }
.piece:not(.run) { display: grid; flex: none; justify-items: center; gap: .4rem; padding: .5rem }
.caption { display: flex; flex-wrap: wrap; align-items: baseline; gap: 0 .75rem; margin: 0 .4rem .4rem }
.caption h2 { margin: 0; font-size: 1.05rem }
.caption small { color: var(--muted-foreground) }

/* The links wrap to the piece's width, and never widen it. */
.orders { display: flex; flex-wrap: wrap; justify-content: center; gap: 0 .5rem; width: 0; min-width: 100%; margin: 0; color: var(--muted-foreground); font-size: .75rem }
.orders a { font-weight: 600; text-decoration: none }
.run .orders { justify-content: start; margin-bottom: .25rem }

.box { box-sizing: border-box; min-width: 0; max-width: 100%; padding: .6rem .75rem .75rem; border: 1.5px solid var(--primary); border-radius: calc(var(--radius) * 2) }
.box.open, .box.partial { border: 1.5px dotted var(--muted-foreground) }
.legend { display: flex; flex-wrap: wrap; align-items: center; gap: 0 .4rem; margin: 0 0 .6rem; color: var(--muted-foreground); font-size: .85rem }
.sequence > .legend b { color: var(--primary-text) }
.box > :is(ol, ul) { display: flex; flex-wrap: wrap; align-items: center; gap: 1rem 0; margin: 0; padding: 0; list-style: none }
.box > ul { justify-content: space-around; align-items: start; gap: 1rem }
.box li { display: flex; align-items: center; min-width: 0; max-width: 100%; margin: 0 }

/* A sequence wraps like words. Its stretches have no outline, unlike the gaps in a run. */
.stretch { display: grid; flex: none; justify-items: center; width: 5rem; color: var(--primary-text); font-size: .72rem; font-style: italic; line-height: 1.15; text-align: center }
.stretch :global(svg) { width: 1.75rem; height: 1.75rem; stroke-width: 1.5 }

.box.partial > ul { justify-content: start }
.partial > ul > li { align-items: start }
.partial .stretch { width: 4rem; margin: 2.5rem 1rem 0 0 }
.placed { display: flex; flex-direction: column; align-items: center; min-width: 0; max-width: 100% }
.relations { width: 0; min-width: max(100%, 8rem); margin: .3rem 0 0; font-size: .75rem; text-align: center; overflow-wrap: anywhere }
.relations :is(dl, dd, details, p) { display: block; margin: 0; border: 0 }
.relations :is(dt, summary) { color: var(--muted-foreground) }
.relations summary { width: fit-content; margin-inline: auto; padding-block: .25rem }

.loose ul { display: flex; flex-wrap: wrap; gap: 1rem 1.4rem; margin: 0; padding: .6rem .5rem; list-style: none }
.loose li { margin: 0; rotate: -3deg }
.loose li:nth-child(3n + 2) { rotate: 4deg; translate: 0 .5rem }
.loose li:nth-child(3n) { rotate: 1.5deg; translate: 0 -.2rem }

@media (max-width: 40rem) {
  .trays { padding: .6rem; gap: 1rem }
  .run, .loose, .box { padding-inline: .4rem }
  .sequence > ol, .sequence > ol > li { flex-flow: column nowrap; gap: 0 }
  .box.partial > ul, .partial > ul > li { flex-flow: column nowrap; align-items: center }
  .partial .stretch { width: auto; margin: -1rem 0 0 }
  .stretch { display: flex; align-items: center; width: auto; padding-block: .4rem }
  .stretch :global(svg) { rotate: 90deg }
}
