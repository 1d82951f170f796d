@import "stet/look";

/* Ultramarine on warm gray. Red is kept for contradictions. */
@palette { color: #2b4a9b; gray: warm }

:root {
  --font-heading: "Iowan Old Style", "Palatino Linotype", Palatino, "Book Antiqua", Georgia, serif;
  --radius: 6px;
  --parchment: light-dark(#f6ecd4, #3d3527);
  --parchment-edge: light-dark(#c9b482, #7b6b48);
  --rubric: light-dark(#b3452f, #d9765f);
  --ink: light-dark(#3d2f1a, #f0e5cc);
}

/* The frame */
.brand { font-family: var(--font-heading); font-size: 1.25rem }
.whoami { display: flex; align-items: center; gap: .5rem; color: inherit; text-decoration: none }
.whoami small { color: var(--muted-foreground) }
.short-form { max-width: 30rem }

/* A page of parchment, with a few lines of writing and a red initial. */
.parchment {
  border: 1px solid var(--parchment-edge);
  background:
    linear-gradient(var(--rubric) 0 0) .6rem .6rem / 11px 11px no-repeat,
    repeating-linear-gradient(var(--parchment-edge) 0 1px, transparent 1px 5px) center .6rem / calc(100% - 1.2rem) var(--writing, 3rem) no-repeat,
    var(--parchment);
  box-shadow: 0 1px 2px #0002;
}

/* A main column, with a narrow one beside it if there's room. */
.sides { display: grid; grid-template-columns: minmax(0, 1fr); gap: 2rem 3rem; align-items: start }
.sides > .stack { --gap: 1.5rem; grid-template-columns: minmax(0, 1fr) }
@media (min-width: 60rem) {
  .sides { grid-template-columns: minmax(0, 1fr) 17rem }
}

/* What has happened to a claim or a leaf, down a line of dots. */
.record { margin: .75rem 0 0; padding: 0; list-style: none }
.record li { position: relative; margin: 0; padding: 0 0 1.1rem 1.25rem }
.record li::before { content: ""; position: absolute; inset: .4rem auto auto 0; width: 9px; height: 9px; border-radius: 50%; background: var(--muted-foreground) }
.record li:not(:last-child)::after { content: ""; position: absolute; inset: 1.2rem auto -.15rem 4px; width: 1px; background: var(--border) }

/* Forms and text */
input[role=combobox] { width: 100% }
h2 { font-family: var(--font-heading); font-size: 1.25rem }
dialog.roomy { width: 44rem }
.pair { display: grid; grid-template-columns: repeat(auto-fit, minmax(min(15rem, 100%), 1fr)); gap: 1rem }
a.quiet { color: inherit; text-decoration: none }
a.quiet:hover { text-decoration: underline }
.prose { max-width: 70ch; white-space: pre-wrap; overflow-wrap: anywhere }
.quoted { font-family: var(--font-heading); font-size: 1.1em; font-style: italic }

/* Signing in */
.sign-in { width: 100%; max-width: 24rem; margin-inline: auto }
.signed-out { visibility: hidden }
.sign-in-again { width: 26rem; border: 0; background: none; box-shadow: none }
.sign-in-again[open] { display: grid; gap: 1rem }
.sign-in-again > .row { order: -1 }
.sign-in-again::backdrop { background: var(--background) }
fieldset[name=code] { display: contents }
