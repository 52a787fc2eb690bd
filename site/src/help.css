.help { width: min(42rem, 100% - 1.5rem); max-width: none }
h2 { outline: none }
ol { display: grid; grid-template-columns: minmax(0, 1fr); gap: 0.6rem; margin: 0.8rem 0 0; padding-left: 1.3rem }
li { margin: 0 }
.help > h3 { margin-top: 1rem }
.help > p { margin-top: 0.4rem }

.example {
  display: grid;
  grid-template-columns: auto minmax(0, 1fr);
  align-items: center;
  gap: 0.5rem 1rem;
  margin-block: 0.5rem;
  padding: 0.7rem;
  border: 1px solid var(--rule);
  border-radius: 12px;
}

.example p { grid-area: 2 / 2; min-height: 2.6em; align-content: center; color: var(--faint); font-size: 0.875rem; line-height: 1.3 }

@media (max-width: 34rem) {
  .example { grid-template-columns: minmax(0, 1fr) }
  .example p { grid-area: auto }
}
