.page { max-width: 1720px; margin-inline: auto; padding: 0 16px 32px }

.workbench {
  display: grid;
  grid-template:
    "planting board findings"
    "planting growth findings" 1fr
    / 308px minmax(0, 1fr) 300px;
  gap: 14px;
  align-items: start;
}

.planting { grid-area: planting; display: grid; grid-template-columns: minmax(0, 1fr); gap: 14px }
.findings { grid-area: findings; display: grid; gap: 14px }

/* These two look like one card, but on a phone they come apart. */
.board, .growth { overflow: clip; border: 1px solid var(--border); background: var(--card) }
.board { grid-area: board; border-bottom: 0; border-radius: 12px 12px 0 0 }
.growth { grid-area: growth; margin-top: -14px; border-top: 0; border-radius: 0 0 12px 12px }

.tables {
  display: grid;
  grid-template-columns: repeat(auto-fit, minmax(min(100%, 36rem), 1fr));
  gap: 14px;
  align-items: start;
  margin-top: 14px;
}

/* During a stroke, nothing may scroll the page, shorten it, or push the map down it. The heights
   come from map/stillness.stet. */
.notices { display: flow-root }
.stroking { overflow-anchor: none }
.stroking :is(.workbench, .tables) { min-height: var(--held-height) }
.stroking .notices { height: var(--held-height); overflow: clip }

@media (width < 1240px) {
  .workbench {
    grid-template: "planting board" "planting growth" "planting findings" 1fr / 308px minmax(0, 1fr);
  }
  .findings { grid-template-columns: repeat(auto-fit, minmax(19rem, 1fr)) }
}

/* The mixes, seasons and tools come straight after the map. */
@media (width < 860px), (height <= 500px) {
  .page { padding-inline: 8px }
  .workbench { display: flex; flex-direction: column; align-items: stretch; gap: 8px }
  .planting { display: contents }
  .board, .growth { margin: 0; border: 1px solid var(--border); border-radius: 12px }
  .board { order: -3 }
  .brushes { order: -2 }
  .growth { order: -1 }
}

/* On a phone that's held sideways, they're beside the map, and scroll by themselves. The map
   is no wider than lets it and its two lines fit the window's height. */
@media (height <= 500px) and (orientation: landscape) {
  .workbench {
    display: grid;
    grid-template:
      "planting board" "growth growth" "findings findings"
      / minmax(272px, 1fr) minmax(0, calc((100dvh - 82px) * 1.66));
    align-items: start;
  }
  .planting { display: grid; gap: 8px; align-self: stretch; contain: size; overflow-y: auto }
}

/* The map scrolls away, but leaves its message at the top of the window. */
@media (width < 860px) and (height > 500px) {
  .board:where(:has(:global(.message))) { position: sticky; top: calc(-60vw - 28px); z-index: 2 }
}

/* The map stays in view while the controls scroll under it. */
@media (width < 600px) and ((height > 600px) or (aspect-ratio < 3 / 4)) {
  .workbench .board { position: sticky; top: 0; z-index: 2 }

  /* The foot of the workbench pushes the board away, so neither may grow during a stroke. */
  .stroking :is(.workbench, .board) { height: var(--held-height); overflow: clip }

  /* This is the height of the map and its two lines, so a control that takes the focus stops below them. */
  :is(.planting, .growth, .findings, .tables) :global(*) { scroll-margin-top: calc(61vw + 104px) }
}
