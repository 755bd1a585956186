.unreadable { display: flex; flex-wrap: wrap; align-items: center; gap: 8px; margin-bottom: 14px }
p { flex: 1 1 18rem; margin: 0 }
