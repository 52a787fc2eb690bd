.missing-pairs { display: flex; flex-wrap: wrap; align-items: center; justify-content: center; gap: 0.3rem; color: var(--missing) }
.missing-pairs b::before { content: ""; display: inline-block; width: 1.1rem; margin-right: 0.35rem; border-top: 4px dotted; vertical-align: middle }
.missing-pairs button { border: 1.5px solid var(--missing); border-radius: 1rem; background: none; color: var(--ink) }

/* A pair keeps its size with a guess in it, so that penciling moves no button. */
.missing-pairs button { flex-direction: column; gap: 0; min-width: 5.5rem; height: 2.25rem; padding: 0 0.4rem; line-height: 1.1 }
.guess { display: flex; contain: inline-size; align-self: stretch; align-items: center; justify-content: center; gap: 0.15rem; color: var(--pencil); font-size: 0.75rem; font-style: italic; font-weight: 700 }
.guess :global(svg) { width: 0.7rem; height: 0.7rem }
.missing-pairs button:where(:has(.guess)) { border-color: var(--pencil); background: var(--smudge) }
.missing-pairs button:hover { background: var(--shade) }
.missing-pairs button[aria-pressed="true"] { background: var(--gold) }
