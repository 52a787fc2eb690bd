.lineup { width: min(38rem, 100% - 1.5rem); max-width: none }
.people { display: flex; flex-wrap: wrap; justify-content: center; gap: 0.25rem; margin-block: 1rem }

.people button {
  --portrait: 3.6rem;
  display: grid;
  justify-items: center;
  gap: 0.15rem;
  width: auto;
  padding: 0.4rem;
  border-radius: 10px;
  font-weight: 600;
}

.people button:hover { background: var(--shade) }
.people button[aria-pressed="true"] { background: var(--gold) }
.cleared :global(.portrait) { filter: saturate(0.25); opacity: 0.6 }
.cleared span { color: var(--faint); text-decoration: line-through }
.caution { min-height: 3em; color: var(--faint); text-align: center }
