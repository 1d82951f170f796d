.stats { margin-top: 1.25rem }
.caveat { flex: 1 1 20rem; margin: 0 }

/* The trays share no edge or scale, so that they don't read as a sequence. */
.trays { display: flex; flex-wrap: wrap; justify-content: space-around; align-items: start; gap: 1.5rem; padding: 1.5rem; border-radius: calc(var(--radius) * 2); background: var(--muted) }
.trays > article { box-sizing: border-box; min-width: 0; max-width: 100%; margin: 0; padding: .9rem 1rem .5rem }
.caption { display: flex; flex-wrap: wrap; align-items: baseline; gap: 0 .75rem; margin: 0 .4rem .4rem }
.caption h2 { margin: 0; font-size: 1.05rem }
.caption small { color: var(--muted-foreground) }

.loose ul { display: flex; flex-wrap: wrap; gap: 1rem 1.4rem; margin: 0; padding: .6rem .5rem; list-style: none }
.loose li { margin: 0; rotate: -3deg }
.loose li:nth-child(3n + 2) { rotate: 4deg; translate: 0 .5rem }
.loose li:nth-child(3n) { rotate: 1.5deg; translate: 0 -.2rem }

@media (max-width: 40rem) {
  .trays { padding: .6rem; gap: 1rem }
  .trays > article { padding-inline: .4rem }
  .stats { grid-template-columns: repeat(4, 1fr); gap: .75rem }
  .stats dt { min-height: 2.8em; font-size: .75rem }
}
