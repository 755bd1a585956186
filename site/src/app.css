.page { max-width: 1720px; margin-inline: auto; padding: 0 16px 32px }

.workbench {
  display: grid;
  grid-template:
    "planting board findings"
    "planting growth findings" 1fr
    / 308px minmax(0, 1fr) 300px;
  gap: 14px;
  align-items: start;
}

.planting { grid-area: planting; display: grid; gap: 14px }
.findings { grid-area: findings; display: grid; gap: 14px }

/* These two look like one card, but on a phone they scroll apart. */
.board, .growth { overflow: clip; border: 1px solid var(--border); background: var(--card) }
.board { grid-area: board; border-bottom: 0; border-radius: 12px 12px 0 0 }
.growth { grid-area: growth; margin-top: -14px; border-top: 0; border-radius: 0 0 12px 12px }

.tables {
  display: grid;
  grid-template-columns: repeat(auto-fit, minmax(min(100%, 36rem), 1fr));
  gap: 14px;
  align-items: start;
  margin-top: 14px;
}

@media (width < 1240px) {
  .workbench {
    grid-template: "planting board" "planting growth" "planting findings" 1fr / 308px minmax(0, 1fr);
  }
  .findings { grid-template-columns: repeat(auto-fit, minmax(19rem, 1fr)) }
}

@media (width < 860px) {
  .page { padding-inline: 8px }
  .workbench { display: flex; flex-direction: column; align-items: stretch }
  .board, .growth { order: -1 }
}

/* The map stays in view while the controls scroll under it. */
@media (width < 600px) and (height > 600px) {
  .board { position: sticky; top: 0; z-index: 2; box-shadow: 0 1px 0 var(--border) }
  .growth { padding-top: 9px }

  /* This is the height of the map and its two lines, so a control that takes the focus stops below them. */
  :is(.planting, .growth, .findings, .tables) :global(*) { scroll-margin-top: calc(61vw + 104px) }
}
