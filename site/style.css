@import "stet/look";

/* Moss on sandstone. The build works out the page's other colors from this one. */
@palette { color: #47643f; gray: warm }

:root {
  --font-heading: "Iowan Old Style", "Palatino Linotype", Palatino, Georgia, "Liberation Serif", serif;
  --radius: 8px;
}

h1 { font-size: 2rem; overflow-wrap: anywhere }
h2 { font-size: 1.3rem }
.brand { font-family: var(--font-heading); font-size: 1.15rem }

.account { display: flex; align-items: center; gap: 0.5rem; color: inherit; text-decoration: none; line-height: 1.15 }
.account small { display: block; color: var(--muted-foreground) }

/* Fields that share a line while there's room. */
.fields { display: grid; gap: 1rem; grid-template-columns: repeat(auto-fit, minmax(9rem, 1fr)); align-items: start }

.sign-in { width: 100%; max-width: 24rem; margin-inline: auto }
.signed-out { visibility: hidden }
.sign-in-again { width: 26rem; border: 0; background: none; box-shadow: none }
.sign-in-again[open] { display: grid; gap: 1rem }
.sign-in-again > .row { order: -1 }
.sign-in-again::backdrop { background: var(--background) }
fieldset[name=code] { display: contents }
