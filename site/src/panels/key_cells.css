ol {
  display: grid;
  gap: 6px;
  max-height: 24.5rem;
  margin: -2px;
  padding: 2px;
  overflow-y: auto;
  list-style: none;
}
li { display: grid; margin: 0 }
p { font-size: 0.9rem }

.rank {
  display: grid;
  flex: none;
  place-items: center;
  width: 24px;
  height: 24px;
  border-radius: 50%;
  background: var(--fragile);
  color: #fff;
  font-size: 0.85rem;
  font-weight: 700;
}

.pairs { flex: none; margin-inline-start: auto; text-align: end }
