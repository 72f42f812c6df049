.headstone { container-type: inline-size; width: 100%; max-width: 24rem; margin: 0 auto }
figcaption { margin-top: 0.6rem; text-align: center; color: var(--muted-foreground); font-size: 0.85em }

/* The round patches are lichen. */
.slab {
  display: grid;
  align-content: start;
  gap: 0.9rem;
  min-height: 14rem;
  margin-inline: 0.75rem;
  padding: 1.5rem 0.75rem 1.75rem;
  border-radius: 50% 50% 0 0 / 5.5rem 5.5rem 0 0;
  background:
    radial-gradient(circle at 6% 96%, #6f8a4f70, transparent 24%),
    radial-gradient(circle at 96% 78%, #8a9a5b55, transparent 17%),
    radial-gradient(circle at 24% 16%, #b5a76a40, transparent 15%),
    linear-gradient(165deg, var(--stone-top), var(--stone-foot));
  box-shadow: inset 0 2px 1px #fff5, inset -5px 0 8px #0002;
  color: var(--carved);
  font-family: var(--font-heading);
  text-align: center;
}

figcaption::before { content: ""; display: block; height: 0.9rem; margin: -0.6rem 0 0.6rem; border-radius: 3px; background: var(--plinth) }
.ornament { font-size: 1.6rem; opacity: 0.45 }
.line small { display: block; color: inherit; font-style: italic }
.years { display: flex; justify-content: center; gap: 2rem }

.carving { display: flex; flex-wrap: wrap; align-items: center; justify-content: center; gap: 0.1em; font-size: 1.35rem; font-weight: 600; text-shadow: 0 1px 0 var(--carved-edge) }
.surname .carving { font-size: max(1rem, 84cqi / var(--letters)) }

.character { display: inline-block; min-width: 0.35em; white-space: pre }
.unread { min-width: 0.7em; border-radius: 40%; background: var(--worn); font-weight: 400; opacity: 0.6 }
.disputed { display: inline-grid; padding: 0.2em 0.3em; border-radius: 4px; background: #f6d58a; color: #4a3200; font-size: max(0.8rem, 0.6em); line-height: 1.15; text-shadow: none; vertical-align: middle }
