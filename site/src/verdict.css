.spelling-fits { margin: 0.5rem 0 0; padding: 0; list-style: none }
.spelling-fits li { display: grid; grid-template-columns: minmax(0, 1fr) auto; gap: 0 0.5rem; align-items: start; margin: 0; padding-block: 0.4rem; border-top: 1px solid var(--border) }
.spelling-fits small { grid-column: 1 / -1 }
.near-miss { margin: 0.5rem 0 0 }
