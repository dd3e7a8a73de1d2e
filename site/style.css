@import "stet/look";

/* The build works out the page's colors from this one, for light and dark. */
@palette { color: #8e3b5b; gray: warm }

:root {
  --font-heading: "Iowan Old Style", "Palatino Linotype", Palatino, Georgia, "Liberation Serif", serif;
  --font-size: 15px;
  --radius: 10px;
}

h1 { font-size: 2.1rem; font-weight: 400 }
h2 { font: 400 1.4rem/1.25 var(--font-heading) }
section:not(.card) { border-top: 1px solid var(--border) }
h1, h2, h3 { overflow-wrap: anywhere }
.brand { font: italic 1.3rem var(--font-heading) }
.account { display: flex; align-items: center; gap: .5rem; color: inherit; text-decoration: none }
.badge { white-space: normal }
.slim { max-width: 30rem }

.sign-in { width: 100%; max-width: 24rem; margin-inline: auto }
.signed-out { visibility: hidden }
.sign-in-again { width: 26rem; border: 0; background: none; box-shadow: none }
.sign-in-again[open] { display: grid; gap: 1rem }
.sign-in-again > .row { order: -1 }
.sign-in-again::backdrop { background: var(--background) }
fieldset[name=code] { display: contents }

/* A large sketch, with its style's details beside it. */
.showcase { display: grid; gap: 1.5rem 3rem; align-items: start; --sketch-height: 18rem }
@media (min-width: 50rem) {
  .showcase { grid-template-columns: 2fr 3fr; --sketch-height: 31rem }
}

/* Names down one side and their figures down the other, as on a bill. */
.ledger { display: block; margin: 0 }
.ledger > div { display: flex; justify-content: space-between; gap: 1rem; padding-block: .55rem }
.ledger > div + div { border-top: 1px solid var(--border) }
.ledger dt { color: var(--muted-foreground); font-size: inherit; font-weight: 400 }
.ledger dd { margin: 0; text-align: end; font-variant-numeric: tabular-nums; overflow-wrap: anywhere }
.ledger .total { align-items: baseline }
.ledger .total dt { color: inherit; font-weight: 600 }
.ledger .total dd { font: 1.6rem var(--font-heading) }

.thirds { display: grid; grid-template-columns: repeat(auto-fit, minmax(10rem, 1fr)); gap: 1rem }

/* What people have typed keeps its lines, and can't widen the page. */
blockquote { margin: 0; padding: 0; border: 0; font: italic 1.05rem var(--font-heading); white-space: pre-line; overflow-wrap: anywhere }
blockquote::before { content: "“" }
blockquote::after { content: "”" }

/* A main column, with a narrow one beside it if there's room. */
.with-aside { display: grid; grid-template-columns: minmax(0, 1fr); gap: 1.25rem; align-items: start }
@media (min-width: 60rem) {
  .with-aside { grid-template-columns: minmax(0, 1fr) 21rem }
}

/* A tile for each point that's measured. */
.points { display: grid; grid-template-columns: repeat(auto-fit, minmax(10rem, 1fr)); gap: .75rem }
.point { display: grid; align-content: start; gap: .15rem; padding: .9rem 1rem; border-radius: var(--radius); background: var(--background) }
.girth { margin-bottom: .3rem; font: 1.75rem/1.1 var(--font-heading) }
.change { color: var(--primary-text) }

/* A fitter's form, with what it comes to beside it if there's room. */
.bench { display: grid; grid-template-columns: minmax(0, 1fr); gap: 1.25rem; align-items: start }
@media (min-width: 60rem) {
  .bench { grid-template-columns: 22rem minmax(0, 1fr) }
}
