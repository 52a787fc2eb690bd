@import "stet/look";

@palette { color: #2b3563; gray: warm }

:root {
  --night: #1d2440;
  --ink: #262a42;
  --paper: #fbf6ea;
  --shade: #f1e8d3;
  --rule: #e0d4b8;
  --faint: #6b6454;
  --gold: #f4bb45;
  --met: #1d7a6e;
  --apart: #a9705f;
  --missing: #6236b8;
  --pencil: #42454c;
  --smudge: #dfdfdc;
  --clash: #c92f2f;
  --font-heading: "Iowan Old Style", "Palatino Linotype", Palatino, Georgia, serif;
  --font-size: 0.9375rem;
  --radius: 10px;
}

html, body { background: var(--night) }

.page { max-width: 78rem; margin-inline: auto; padding: 0 1rem 1rem; background: none; color: var(--ink) }

.no-such-case { margin: 0; padding: 0.5rem 1rem; background: var(--gold); color: var(--ink); text-align: center }

.board { display: grid; grid-template-columns: minmax(0, 5fr) minmax(0, 6fr); gap: 1rem }

/* These make the verdict too tall for the real day's chart to stretch beside it. */
.board:has(.tangles, .sure-way) { align-items: start }

.panel {
  display: flex;
  flex-direction: column;
  gap: 0.6rem;
  padding: 0.9rem 1.1rem;
  border-radius: 14px;
  background: var(--paper);
}

:is(.panel, .masthead, dialog) :is(h1, h2, h3, p) { margin: 0 }
.panel > header { display: flex; flex-wrap: wrap; align-items: center; justify-content: space-between; gap: 0.5rem }
h2 { font: 700 1.3rem/1.2 var(--font-heading); letter-spacing: 0 }
.side { display: grid; grid-template: 1fr auto / minmax(0, 1fr); gap: 1rem }
.tally { color: var(--faint) }
.tally b { color: var(--ink); font-size: 1.1rem }

.keep-room { display: flex; flex-direction: column; gap: 0.6rem }

.speech {
  --portrait: 3rem;
  display: flex;
  flex: auto;
  align-items: center;
  gap: 0.8rem;
  min-height: 4.75rem;
  padding: 0.5rem 0.9rem;
  border-radius: 12px;
  background: var(--shade);
}

.speech p { flex: 1; line-height: 1.35 }
.speech button { flex: none; background: var(--ink); color: var(--paper) }
.speech q { display: block; font: italic 1.1rem/1.3 var(--font-heading) }

.nudge { color: var(--ink); font-size: 0.875rem }
.finding { margin-right: 0.4rem; color: #8a4f3d; font-size: 0.875rem; font-weight: 700 }
.finding.met { color: #16655b }

dialog { background: var(--paper); color: var(--ink) }
dialog h2 { font-size: 1.6rem }
dialog footer { display: flex; justify-content: end; gap: 0.5rem; margin-top: 1rem }

/* The notice of a damaged save names every case that was lost, however many. */
[data-kind="warning"] { align-items: start; max-height: 50dvh; overflow-y: auto }

.tools { display: flex; flex-wrap: wrap; align-items: center; gap: 0.5rem }

.hint-price { color: var(--faint); font-size: 0.8rem; text-align: center }
.accuse { margin-left: auto }
.tools .beckons[aria-pressed="false"] { background: var(--gold); color: var(--ink) }

@keyframes appear { from { opacity: 0; scale: 1.4 } }

/* A chart has a lane for each person: a name, a track for the bars, and room for a button. */
.chart { --names: 5.6rem; --tail: 2.5rem; display: flex; flex: 1; flex-direction: column }
.chart.fixed { --tail: 1rem }
.hours { position: relative; height: 1.2rem; margin-inline: var(--names) var(--tail) }
.hours span { position: absolute; translate: -50% 0; color: var(--faint); font-size: 0.75rem }
.lanes { position: relative; display: grid; flex: 1; grid-auto-rows: minmax(2rem, 1fr) }
.lane { position: relative; display: grid; grid-template-columns: var(--names) 1fr var(--tail); align-items: center }
.lane-name { --portrait: 1.75rem; display: flex; align-items: center; gap: 0.4rem; font-weight: 600 }

.track {
  position: relative;
  height: 100%;
  border-right: 1px solid var(--rule);
  background: linear-gradient(90deg, var(--rule) 1px, transparent 1px) 0 0 / 12.5% 100%;
}

.lane:nth-child(odd) .track { background-color: #f1e8d380 }
.bar { position: absolute; top: calc(50% - 0.7rem); height: 1.4rem; border-radius: 5px; box-shadow: inset 0 -2px #0002 }
.absence { position: absolute; top: calc(50% - 1px); border-top: 2px dotted var(--ink) }

.playhead { stroke: var(--ink); stroke-width: 2 }

.overlay {
  position: absolute;
  top: 0;
  left: var(--names);
  width: calc(100% - var(--names) - var(--tail));
  height: 100%;
  overflow: visible;
  pointer-events: none;
}

@media (max-width: 56rem) {
  .chart { --names: 4.9rem; font-size: 0.85rem }
  .page { padding-inline: 0.5rem }
  .board { grid-template-columns: minmax(0, 1fr) }
  .panel { padding-inline: 0.75rem }
}

@media (max-width: 28rem) {
  .tools svg { display: none }
  .speech:has(button) { flex-direction: column; align-items: stretch; gap: 0.4rem }
}

@media (prefers-reduced-motion: reduce) {
  * { animation: none !important; transition: none !important }
}

/* High contrast takes away backgrounds and shadows, and leaves the colors in an SVG as they were. So
   the diagrams take the player's own colors here, and tell their lines apart by shape. */
@media (forced-colors: active) {
  svg:not(.street), .track, button[aria-pressed="true"] {
    --ink: CanvasText;
    --paper: Canvas;
    --shade: Canvas;
    --rule: color-mix(in srgb, CanvasText 55%, Canvas);
    --faint: CanvasText;
    --gold: Highlight;
    --met: CanvasText;
    --apart: CanvasText;
    --missing: LinkText;
    --pencil: CanvasText;
    --smudge: Canvas;
    --clash: color-mix(in srgb, red 85%, CanvasText);
  }

  .track { forced-color-adjust: none }
  .lane:nth-child(odd) .track { background-color: transparent }
  .bar { background: CanvasText !important; box-shadow: 0 0 0 1px Canvas; outline-color: Highlight }
  .playhead { stroke: Highlight }

  /* Stet's look leaves a chosen button unforced, so our own colors for it have to give way. */
  button[aria-pressed="true"]:not(.witness) { --ink: HighlightText; --faint: HighlightText; --pencil: HighlightText }
  .tools .beckons[aria-pressed="false"] { text-decoration: underline 3px }
}
