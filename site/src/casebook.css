.casebook { width: min(38rem, 100% - 1.5rem); max-width: none }
section { margin-top: 1rem }
header { display: flex; align-items: center; gap: 0.5rem; margin-bottom: 0.4rem }
header svg { width: 2rem }
header small { margin-left: auto; color: var(--faint) }

.cases { display: grid; grid-template-columns: repeat(8, 1fr); gap: 0.4rem }

.cases a {
  display: grid;
  justify-items: center;
  padding: 0.4rem 0;
  border-radius: 8px;
  background: var(--shade);
  color: var(--ink);
  text-decoration: none;
}

.cases a:hover { background: var(--rule) }
.cases a[aria-current] { box-shadow: inset 0 0 0 2px var(--ink) }
.cases b { font: 700 1.25rem/1.2 var(--font-heading) }
.cases small { display: flex; align-items: center; height: 1.1rem; color: var(--faint); font-size: 0.75rem }
.cases svg { width: 0.9rem; height: 0.9rem; color: #b9ae94 }
.cases .earned { fill: var(--gold); color: #b8821a }

.cold { margin-top: 0.5rem }
.cold header { color: var(--missing) }
.cold header :global(svg) { width: 2rem }
.cold h4 { margin: 0 }
.cold .cases a { background: #e6e2f3 }
.cold .cases a:hover { background: #d5cfeb }

@media (max-width: 34rem) {
  .cases { grid-template-columns: repeat(4, 1fr) }
}

@media (forced-colors: active) {
  .cases a[aria-current] { background: Highlight; color: HighlightText }
  .cases svg, .cases a[aria-current] small { color: inherit }
  .cases .earned { fill: currentColor; color: inherit }
}
