.web {
  position: relative;
  width: min(100%, max(21rem, 100dvh - 24.5rem), 36rem);
  box-sizing: content-box;
  /* This is room for the top and bottom people's stamps. */
  border-block: 0.75rem solid transparent;
  aspect-ratio: 1;
  margin: auto;
  container-type: inline-size;
}

.web.cold { width: min(100%, max(21rem, 100dvh - 33rem), 36rem) }
.web > svg { position: absolute; inset: 0; width: 100%; height: 100% }

.met { stroke: var(--met); stroke-width: 0.8 }
.apart { stroke: var(--apart); stroke-width: 0.35; stroke-dasharray: 0.9 1.5 }
.met.latest { stroke-width: 1.3 }
.apart.latest { stroke-width: 0.6 }
.casing { stroke: var(--paper); stroke-width: 2.4 }
.lit .casing { stroke: var(--gold); stroke-width: 3.2 }
.dots { stroke: var(--missing); stroke-width: 1.5; stroke-dasharray: 0 2.1 }
.gap.penciled:not(.lit) .casing { stroke: var(--smudge); stroke-width: 3 }
.has-spotlight :is(.met, .apart, .gap):not(.near) { opacity: 0.3 }

.legend { position: absolute; top: -1.15rem; left: 0; display: grid; color: var(--faint); font-size: 0.75rem }
.legend span::before { content: ""; display: inline-block; width: 1.1rem; margin-right: 0.35rem; border-top: 3px solid var(--met); vertical-align: middle }
.legend .dashed::before { border-top: 2px dashed var(--apart) }
.legend.in-pencil { right: 0; left: auto; justify-items: end; color: var(--pencil); line-height: 1.3 }
.in-pencil i { display: flex; align-items: center; gap: 0.2rem }
.sample { width: 1.3rem }

.witness {
  --portrait: max(13.5cqw, 2.75rem);
  position: absolute;
  width: auto;
  padding: 0;
  overflow: visible;
  border-radius: 50%;
  background: var(--paper);
  translate: -50% -50%;
  box-shadow: 0 0 0 3px var(--paper), 0 3px 8px 2px #3a2a1030;
  transition: scale 0.15s, box-shadow 0.15s;
}

.witness:hover { scale: 1.06 }
.witness:focus-visible { outline-offset: 6px }
.witness[aria-pressed="true"] { scale: 1.1; box-shadow: 0 0 0 2px var(--paper), 0 0 0 5px var(--ink) }

.name {
  position: absolute;
  top: calc(100% - 0.3rem);
  left: 50%;
  translate: -50% 0;
  padding: 0 0.45rem;
  border-radius: 1rem;
  background: var(--ink);
  color: var(--paper);
  font-size: 0.8rem;
  font-weight: 600;
  line-height: 1.45;
}

.upper .name { top: auto; bottom: calc(100% - 0.3rem) }

.mark {
  position: absolute;
  top: 6%;
  right: -0.7rem;
  display: grid;
  place-items: center;
  width: 1.35rem;
  height: 1.35rem;
  border: 2px solid var(--paper);
  border-radius: 50%;
  color: white;
  font-size: 0.75rem;
  font-weight: 700;
  line-height: 1;
}

.mark :global(svg) { width: 0.8rem; height: 0.8rem; stroke-width: 3.5 }
.yes { background: var(--met) }
.no { background: var(--apart) }
.unasked { background: var(--gold); color: var(--ink) }
.mark.penciled { border: 1.5px dashed; border-radius: 3px; background: var(--smudge); color: var(--pencil) }
.place { background: var(--ink) }

.glow { stroke: var(--gold); stroke-width: 3.2; opacity: 0.75 }
.cleared :global(.portrait) { filter: saturate(0.5); opacity: 0.85 }

/* It's on the far side of the name, where it leaves the face in view. */
.stamp {
  position: absolute;
  top: calc(100% + 0.75rem);
  left: 50%;
  translate: -50% 0;
  rotate: -4deg;
  padding: 0 0.2rem;
  border: 1.5px solid;
  border-radius: 3px;
  background: var(--paper);
  color: var(--met);
  font-size: 0.6rem;
  font-weight: 700;
  line-height: 1.15;
  text-transform: uppercase;
  animation: appear 0.4s;
}

.upper .stamp { top: auto; bottom: calc(100% + 0.75rem) }

@media (forced-colors: active) {
  /* A transparent border would be painted. */
  .web { border-color: Canvas }
  .has-spotlight :is(.met, .apart, .gap):not(.near) { opacity: 0.55 }
  .glow, .lit .casing { opacity: 0.6 }
  .witness[aria-pressed="true"] { box-shadow: 0 0 0 2px Canvas, 0 0 0 6px Highlight }
  .place { color: Canvas }
}
