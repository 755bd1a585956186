.figures {
  display: flex;
  flex-wrap: wrap;
  align-items: baseline;
  justify-content: space-between;
  gap: 0 8px;
  font-size: 0.85rem;
}
b { font-size: 1.3rem }
progress { width: 100% }
progress.over { --primary: var(--fragile); accent-color: var(--fragile) }
.supply { display: flex; align-items: center; justify-content: space-between }
input { width: 7.5rem; text-align: end }
