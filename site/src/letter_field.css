.keys { display: flex; gap: 0.25rem; margin-top: 0.5rem }
.keys button { flex: 0 1 2.4rem; min-width: 0; padding-inline: 0; font-family: var(--font-heading); font-size: 1.05rem }
