@import "stet/look";

@palette { color: #2b3563; gray: warm }

:root {
  --night: #1d2440;
  --ink: #262a42;
  --paper: #fbf6ea;
  --shade: #f1e8d3;
  --rule: #e0d4b8;
  --faint: #6b6454;
  --gold: #f4bb45;
  --met: #1d7a6e;
  --apart: #a9705f;
  --clash: #c92f2f;
  --font-heading: "Iowan Old Style", "Palatino Linotype", Palatino, Georgia, serif;
  --font-size: 0.9375rem;
  --radius: 10px;
}

html, body { background: var(--night) }

.page { max-width: 78rem; margin-inline: auto; padding: 0 1rem 1rem; background: none; color: var(--ink) }
.masthead { padding-block: 1rem; color: var(--paper) }

.board { display: grid; grid-template-columns: minmax(0, 5fr) minmax(0, 6fr); gap: 1rem }

.panel {
  display: flex;
  flex-direction: column;
  gap: 0.6rem;
  padding: 0.9rem 1.1rem;
  border-radius: 14px;
  background: var(--paper);
}

.panel > header { display: flex; flex-wrap: wrap; align-items: center; justify-content: space-between; gap: 0.5rem }
h2 { font: 700 1.3rem/1.2 var(--font-heading); letter-spacing: 0 }
.tally { color: var(--faint) }
.tally b { color: var(--ink); font-size: 1.1rem }

.speech {
  --portrait: 3rem;
  display: flex;
  align-items: center;
  gap: 0.8rem;
  min-height: 4.75rem;
  padding: 0.5rem 0.9rem;
  border-radius: 12px;
  background: var(--shade);
}

.speech q { font: italic 1.1rem/1.3 var(--font-heading) }
.finding { display: block; color: #8a4f3d; font-size: 0.875rem; font-weight: 700 }
.finding.met { color: #16655b }

@media (max-width: 56rem) {
  .page { padding-inline: 0.5rem }
  .board { grid-template-columns: minmax(0, 1fr) }
  .panel { padding-inline: 0.75rem }
}
