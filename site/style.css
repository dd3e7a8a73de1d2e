@import "stet/look";

/* The build works out the page's colors from this one, for light and dark. */
@palette { color: #8e3b5b; gray: warm }

:root {
  --font-heading: "Iowan Old Style", "Palatino Linotype", Palatino, Georgia, "Liberation Serif", serif;
  --font-size: 15px;
  --radius: 10px;
}

h1 { font-size: 2.1rem; font-weight: 400 }
h2 { font-size: 1.35rem; font-weight: 400 }
h1, h2, h3 { overflow-wrap: anywhere }
.brand { font: italic 1.3rem var(--font-heading) }
.account { display: flex; align-items: center; gap: .5rem; color: inherit; text-decoration: none }
.slim { max-width: 30rem }

.sign-in { width: 100%; max-width: 24rem; margin-inline: auto }
.signed-out { visibility: hidden }
.sign-in-again { width: 26rem; border: 0; background: none; box-shadow: none }
.sign-in-again[open] { display: grid; gap: 1rem }
.sign-in-again > .row { order: -1 }
.sign-in-again::backdrop { background: var(--background) }
fieldset[name=code] { display: contents }
