.replay { grid-column: 1 / -1; gap: 0; padding: 0; overflow: hidden }
.controls { display: grid; grid-template-columns: auto 3.2rem 1fr 40%; align-items: center; gap: 0.3rem 0.75rem; padding: 0.5rem 1.1rem }
.clock { font-size: 1.1rem; font-variant-numeric: tabular-nums }
.caption { font: italic 1.1rem/1.2 var(--font-heading) }
input { width: 100% }

@media (max-width: 56rem) {
  .controls { grid-template-columns: auto 3.2rem 1fr; padding-inline: 0.75rem }
  .caption { grid-area: 2 / 1 / auto / -1; min-height: 2.4em }
}
