.penciling { display: grid; grid-template-columns: 1fr auto 5.6rem; align-items: center; gap: 0.2rem 0.3rem; color: var(--pencil) }
p { display: flex; align-items: center; gap: 0.3rem; min-height: 1.9rem; font-size: 0.875rem; font-style: italic; white-space: nowrap }
.penciling > button { grid-area: 1 / 3; padding-inline: 0 }

.choices { display: flex; gap: 0.3rem }
.choices button { flex: auto; border: 1.5px solid var(--pencil); background: none; color: var(--ink) }
.choices button:hover { background: var(--shade) }
.choices button[aria-pressed="true"] { background: var(--pencil); color: var(--paper) }

/* The panel is too narrow for one line on a phone, and from where the board gets its second column
   (56rem, as in style.css) up to 76rem. The 76rem in keep_room.stet needn't agree with this one. */
@media (max-width: 34rem), (56rem < width < 76rem) {
  .choices { grid-area: 2 / 1 / 3 / 4 }
}

@media (forced-colors: active) {
  .choices button[aria-pressed="true"] { background: Highlight; color: HighlightText }
}
