ol {
  display: grid;
  gap: 6px;
  max-height: 24.5rem;
  margin: -2px;
  padding: 2px;
  overflow-y: auto;
  list-style: none;
}
ol li { display: grid; margin: 0 }
p { font-size: 0.9rem }

.rank {
  display: grid;
  flex: none;
  place-items: center;
  width: 24px;
  height: 24px;
  border-radius: 50%;
  background: var(--alarm);
  color: #fff;
  font-size: 0.85rem;
  font-weight: 700;
}

.pairs { flex: none; margin-inline-start: auto; text-align: end }

h3 { margin: 4px 0 -4px; font-size: 1rem }
.old-cells {
  display: grid;
  grid-template-columns: repeat(auto-fill, minmax(7rem, 1fr));
  gap: 4px 6px;
  margin: 0;
  padding: 0;
  list-style: none;
}
.old-cells li {
  display: flex;
  align-items: baseline;
  justify-content: space-between;
  margin: 0;
  padding: 1px 8px;
  border: 1px dashed var(--muted-foreground);
  border-radius: 7px;
}
