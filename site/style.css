@import "stet/look";

/* Moss on sandstone. The build works out the page's other colors from this one. */
@palette { color: #47643f; gray: warm }

:root {
  --font-heading: "Iowan Old Style", "Palatino Linotype", Palatino, Georgia, "Liberation Serif", serif;
  --font-size: 15px;
  --radius: 8px;
  --stone-top: #e2ded3; --stone-foot: #bfbaac; --plinth: #a39e90;
  --carved: #33312b; --carved-edge: #fff9; --worn: #0001;
  --agreed: #dcebd3; --clash: #fbe7b8;
}

@media screen and (prefers-color-scheme: dark) {
  :root {
    --stone-top: #55534d; --stone-foot: #383733; --plinth: #2c2b28;
    --carved: #eeeadf; --carved-edge: #0009; --worn: #fff1;
    --agreed: #2d4527; --clash: #5c4613;
  }
}

/* Anyone may type a word or a link that's wider than a phone. */
body { overflow-wrap: anywhere }

h1 { font-size: 2rem }
h2 { font-family: var(--font-heading); font-size: 1.35rem; letter-spacing: 0 }
main.narrow { max-width: 37rem }
.brand { font-family: var(--font-heading); font-size: 1.15rem }

.account { display: flex; align-items: center; gap: 0.5rem; color: inherit; text-decoration: none; line-height: 1.15 }
.account .wide-only { max-width: 18vw; overflow: hidden; text-overflow: ellipsis; white-space: nowrap }
.account small { display: block; color: var(--muted-foreground) }

/* Fields that share a line while there's room. */
.fields { display: grid; gap: 1rem; grid-template-columns: repeat(auto-fit, minmax(9rem, 1fr)); align-items: start }

/* A screen's work, with its details beside it. */
.with-aside { display: grid; gap: 2rem; grid-template-columns: minmax(0, 1fr); align-items: start }
@media (min-width: 60rem) { .with-aside { grid-template-columns: minmax(0, 1fr) 18rem } }
aside.stack { --gap: 0.75rem }
aside h2 { font-size: 1.15rem }
aside h2:not(:first-child) { margin-top: 1rem }
.flow > hgroup { margin-bottom: 1.5rem }
.directions { max-width: 46rem; padding: 0.25rem 1rem; border-inline-start: 3px solid var(--primary) }
#cemetery-note { --gap: 0.5rem }
#cemetery-note h2 { font-size: 1.15rem }

.beside-stone { display: grid; gap: 2rem; grid-template-columns: minmax(0, 1fr); align-items: center }
@media (min-width: 48rem) { .beside-stone { grid-template-columns: minmax(0, 1fr) minmax(0, 1fr) } }
input.capitals { height: 2.9rem; font-family: var(--font-heading); font-size: 1.3rem; letter-spacing: 0.15em; text-transform: uppercase }

.facts { display: grid; gap: 0.75rem }
.facts dt { color: var(--muted-foreground); font-size: 0.85em }
.facts dd, .prose { white-space: pre-line }

/* Cards that are each one link. */
.tiles { display: grid; gap: 1rem; grid-template-columns: repeat(auto-fill, minmax(min(19rem, 100%), 1fr)); padding: 0; list-style: none }
.tiles > li { position: relative; display: flex; flex-direction: column; gap: 0.35rem; margin: 0 }
.tiles > li:hover { border-color: var(--primary) }
.tiles h2, .tiles p, .steps h2, .steps p { margin: 0 }
.tiles a { color: inherit; text-decoration: none }
.tiles a::after { content: ""; position: absolute; inset: 0 }
.tiles footer { display: flex; flex-wrap: wrap; align-items: center; justify-content: space-between; gap: 0.5rem; margin-top: auto; padding-top: 0.75rem }

.steps { display: grid; gap: 1.5rem; list-style: none; counter-reset: step }
.steps li { display: grid; grid-template-columns: 2rem 1fr; gap: 0.15rem 1rem; margin: 0; counter-increment: step }
.steps li::before { content: counter(step); grid-row: span 2; display: grid; place-items: center; height: 2rem; border: 1px solid var(--border); border-radius: 50% }
.steps li[aria-current]::before { border: 0; background: var(--primary); color: var(--primary-foreground) }
.steps li:has(~ [aria-current])::before { content: "✓"; color: var(--primary-text) }
.steps h2 { font-size: 1.15rem }
.steps p { color: var(--muted-foreground) }

.welcome { max-width: 58rem; padding-top: 8vh }
.welcome hgroup { max-width: 38rem; margin: 0 auto 2rem; text-align: center; font-size: 1.1rem }
.welcome h1 { font-size: 2.75rem }
.welcome .quoted { white-space: nowrap }

.sign-in { width: 100%; max-width: 24rem; margin-inline: auto }
.signed-out { visibility: hidden }
.sign-in-again { width: 26rem; border: 0; background: none; box-shadow: none }
.sign-in-again[open] { display: grid; gap: 1rem }
.sign-in-again > .row { order: -1 }
.sign-in-again::backdrop { background: var(--background) }
fieldset[name=code] { display: contents }
