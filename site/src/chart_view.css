.chart { --mark: var(--primary); display: flex; align-items: start; gap: .75rem; max-width: 100%; padding: .4rem .25rem .9rem; overflow-x: auto }
.chart.clash { --mark: var(--destructive) }
.grid { display: grid; flex: none; grid-template-rows: auto; grid-auto-rows: 1.45rem }
.cut { flex: none; width: 3.5rem; margin: 2rem 0 0; color: var(--muted-foreground); font-size: .8rem; text-align: center }
.slot, .between { grid-row: 1; align-self: end }
.slot { display: grid; gap: 6px; padding-inline: 3px }

.leaf, .gap i { box-sizing: border-box; width: 5.25rem; height: 7rem; border-radius: 2px 5px 5px 2px }

.leaf { --writing: 2rem; display: flex; flex-direction: column; justify-content: end; padding: .4rem .3rem; overflow: hidden; color: var(--ink); text-align: center; text-decoration: none; line-height: 1.15 }
.leaf:hover { border-color: var(--primary); box-shadow: 0 2px 6px #0003 }
.leaf.marked { border-color: var(--mark); box-shadow: 0 0 0 2px var(--mark) }
.leaf b { font-family: var(--font-heading); font-size: .85rem; overflow-wrap: anywhere }
.leaf small { flex: none; height: 2.3em; margin-top: .15rem; overflow: hidden; color: inherit; font-size: .68rem; opacity: .85 }

.gap { position: relative; display: flex; gap: 6px; padding-inline: 3px }
.gap i { border: 1px dashed var(--muted-foreground); opacity: .6 }
.gap.stacked { gap: 0 }
.gap.stacked i + i { width: .6rem; border-inline-start: 0; border-start-start-radius: 0; border-end-start-radius: 0 }
.gap span { position: absolute; inset: 50% auto auto 50%; translate: -50% -50%; padding: .15rem .3rem; background: var(--card); color: var(--muted-foreground); font-size: .78rem; white-space: nowrap }

.guests { display: flex; flex-wrap: wrap; justify-content: center; gap: 0 .45rem; width: 0; min-width: 100%; margin: 0 0 .25rem; font-size: .75rem; line-height: 1.25; text-align: center; overflow-wrap: anywhere }
.guests a:not(:last-child)::after { content: "," }
.guests span { flex-basis: 100%; color: var(--muted-foreground) }

.bracket { position: relative; margin: 3px 5px 0; border: 1.5px solid var(--muted-foreground); border-top: 0; border-radius: 0 0 8px 8px; pointer-events: none }
.bracket > * { position: absolute; z-index: 1; inset: 100% auto auto 50%; translate: -50% -50%; padding-inline: .25rem; background: var(--card); font-size: .75rem; font-weight: 600; line-height: 1.2; text-decoration: none; white-space: nowrap; pointer-events: auto }
.bracket.own { margin-inline: 0; border-color: var(--mark); border-style: dashed; color: var(--mark) }

/* Without their brackets, the leaves of a long run can wrap like words. */
.chart.wrapped { padding-bottom: .4rem }
.wrapped .grid { display: flex; flex: initial; flex-wrap: wrap; row-gap: .75rem }
.wrapped .bracket { display: none }

@media (max-width: 40rem) {
  .leaf, .gap i { width: 4.2rem; height: 5.75rem }
  .leaf { --writing: 1rem; padding-inline: .15rem }
  .leaf b { font-size: .75rem }
}
