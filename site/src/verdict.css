h2 { font-size: 1.75rem; outline: none }
.reason { color: var(--faint) }

.sure-way { margin: 0; padding: 0.5rem 0.6rem 0.5rem 2.2rem; border-radius: 10px; background: var(--shade) }
.sure-way li { margin: 0 }

.stars { display: flex; flex-wrap: wrap; gap: 0.4rem 1.1rem; margin: 0.2rem 0; padding: 0; list-style: none }
.stars li { display: flex; align-items: center; gap: 0.4rem; margin: 0; color: var(--faint); font-size: 0.875rem; line-height: 1.25 }
.stars small { display: block; color: var(--faint); font-size: 0.8rem }
.stars :global(svg) { display: block; width: 1.8rem; height: 1.8rem; color: #b9ae94; stroke-width: 1.5 }
.stars .earned { color: var(--ink) }
.stars .earned :global(svg) { fill: var(--gold); color: #b8821a; animation: appear 0.5s backwards }
.stars .earned:nth-child(2) :global(svg) { animation-delay: 0.25s }
.stars .earned:nth-child(3) :global(svg) { animation-delay: 0.5s }

footer { display: flex; flex-wrap: wrap; gap: 0.5rem; margin-top: auto }

@media (forced-colors: active) {
  .stars li span :global(svg) { color: CanvasText }
}
