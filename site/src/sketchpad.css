.fit { color: var(--met); font-weight: 600 }
.fit.has-clash { color: var(--clash) }
h2 { flex: auto }
header .pencil-count { margin-left: auto; color: var(--pencil); font-size: 0.875rem; font-style: italic }
.advice { min-height: 2.6em; color: var(--faint); font-size: 0.875rem; line-height: 1.3 }
.advice b { color: var(--clash) }

.lane > button { justify-self: end; color: var(--faint) }
.lane > button[aria-pressed="true"] { background: var(--gold); color: var(--ink) }

.movable { cursor: grab; touch-action: none; user-select: none }
.movable:active { cursor: grabbing }

/* An end reaches a little past its bar, so that a short bar keeps a middle to hold. */
.grip { position: absolute; inset-block: -4px; width: min(1rem, 6px + 25%); cursor: ew-resize }
.grip-start { left: -6px }
.grip-end { right: -6px }

/* On a short bar the marks lie over its middle, so they mustn't take the press. */
.grip::after { content: ""; position: absolute; inset-block: 32%; width: 2px; border-radius: 1px; background: #fffa; pointer-events: none }
.grip-start::after { left: 10px }
.grip-end::after { right: 10px }

.relation {
  position: absolute;
  left: 0;
  display: grid;
  place-items: center;
  width: 1.75rem;
  height: 1.75rem;
  border-radius: 50%;
  background: var(--apart);
  color: white;
}

.relation :global(svg) { stroke-width: 3.5 }
.relation.met { background: var(--met) }
.relation.penciled { border: 1.5px dashed; border-radius: 3px; background: var(--smudge); color: var(--pencil) }

.clash { color: var(--clash); transition: opacity 0.15s }
.clash line { stroke: currentColor; stroke-width: 2 }
.clash circle { fill: currentColor; stroke: var(--paper); stroke-width: 1.5 }
.clash.gap line { stroke-dasharray: 5 4 }
.clash.gap circle { fill: var(--paper); stroke: currentColor; stroke-width: 2 }
.overlay .clash line.smudge { stroke: var(--smudge); stroke-width: 7; stroke-dasharray: none }
.pencil-tag { overflow: visible; color: var(--pencil); font-size: 12px }
.pencil-tag rect { fill: var(--smudge); stroke: currentColor }

/* All but the newest three are paler, so that a sketch that has been left alone stays readable. */
.clash:nth-last-child(n + 4):not(.near) { opacity: 0.4 }
.overlay .clash.dim:not(.near) { opacity: 0.12 }

/* In high contrast, a red line that would be paler is thinner. */
@media (forced-colors: active) {
  .grip::after { background: Canvas }
  .overlay .clash { opacity: 1 !important }
  .clash line { stroke-width: 3 }
  .clash:is(:nth-last-child(n + 4), .dim):not(.near) line { stroke-width: 1.5 }

  /* It would look like a cut in each bar that it crossed. */
  .smudge { display: none }
}
