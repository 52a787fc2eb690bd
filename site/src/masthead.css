.masthead { display: flex; align-items: end; justify-content: space-between; gap: 0 1.5rem; color: var(--paper) }
.words { display: flex; flex: 1; flex-wrap: wrap; align-items: center; justify-content: space-between; gap: 0.35rem 1rem; padding-block: 0.8rem }
.open .words { flex-direction: column; align-items: start }
h1 { color: var(--gold); font-size: 2.1rem; line-height: 1.1; letter-spacing: -0.01em }
p { color: #d4d7ea; line-height: 1.35 }

nav { display: flex; flex-wrap: wrap; gap: 0.5rem; margin-top: 0.2rem }
nav button { background: #ffffff1c; color: var(--paper) }
nav button:hover { background: #ffffff33 }
nav button:focus-visible { outline-color: var(--gold) }

.masthead > svg { flex: none; width: 32rem; margin-right: 1rem; mask: linear-gradient(90deg, transparent, black 4% 97%, transparent) }
.houses { --window: #f4bb4540; color: #2b3458 }
.missing { fill: #c9982f; font: 700 58px var(--font-heading); text-anchor: middle }

@media (max-width: 56rem) {
  .masthead { flex-direction: column; align-items: stretch; padding-inline: 0.5rem }
  .masthead > svg { align-self: center; width: min(100%, 32rem); margin: 0 }
  h1 { font-size: 1.8rem }
}
