.page { max-width: 1720px; margin-inline: auto; padding: 0 16px 32px }

main {
  display: grid;
  grid-template: "planting board findings" "tables tables tables" / 232px minmax(0, 1fr) 300px;
  gap: 14px;
  align-items: start;
}

.planting { grid-area: planting; display: grid; gap: 14px }
.findings { grid-area: findings; display: grid; gap: 14px }
.tables { grid-area: tables; display: grid; grid-template-columns: repeat(auto-fit, minmax(min(100%, 36rem), 1fr)); gap: 14px }
.board {
  grid-area: board;
  overflow: hidden;
  border: 1px solid var(--border);
  border-radius: 12px;
  background: var(--card);
}
