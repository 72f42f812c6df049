.comparison { display: flex; flex-wrap: wrap; gap: 1.25rem 2.5rem }
.comparison > * { flex-basis: 100%; min-width: 0; max-width: 100% }
.comparison > :has(.born, .died) { flex-basis: auto }
/* Without a position, the text for screen readers would escape the scrolling and widen the page. */
.scroller { position: relative; overflow-x: auto }
.length { margin-top: -0.75rem }

.grid { width: auto; border-collapse: separate; border-spacing: 2px }
.grid caption { padding: 0 2px 0.25rem; caption-side: top; color: inherit; font-family: var(--font-heading); font-size: 1.1rem; font-weight: 600; text-align: start }
.grid tr { border: 0; background: none }
.grid th { width: 8.5rem; min-width: 5rem; padding: 0 0.5rem 0 0; border: 0; color: var(--muted-foreground); font-weight: 400; white-space: normal; line-height: 1.15 }
.grid:dir(rtl) th { padding: 0 0 0 0.5rem }
.grid td { width: 2.1rem; min-width: 1.3rem; height: 2.1rem; padding: 0; border: 0; border-radius: 4px; font-family: var(--font-heading); font-size: 1.2rem; text-align: center; vertical-align: middle }

.reading td { background: var(--muted) }
.reading .gap { background: none; color: var(--muted-foreground) }
.reading .clash, .swatch.clash { background: var(--clash) }

.combined th, .hoped th { color: inherit; font-weight: 600; overflow-wrap: normal }
.combined td { height: 2.6rem; box-shadow: inset 0 0 0 1px var(--input); font-weight: 700 }
.combined .filled, .swatch.filled { box-shadow: none; outline: 1px dashed var(--input); outline-offset: -1px; font-weight: 400 }

.hoped .mark-agrees { background: var(--agreed) }
.hoped .mark-gap { color: var(--muted-foreground) }
.hoped .mark-contested { background: var(--clash) }
.hoped .mark-differs { background: #a8321f; color: white; font-weight: 700 }

.legend { display: flex; flex-wrap: wrap; gap: 0.25rem 1.25rem; font-size: 0.85em }
.legend > span { display: inline-flex; align-items: center; gap: 0.4rem }
.swatch { width: 1rem; height: 1rem; border-radius: 3px }

@media (max-width: 40rem) {
  .grid th { width: 5rem; font-size: 0.8rem }
  .grid td { font-size: 1rem }
}
