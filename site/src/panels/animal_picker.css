.animals { display: grid; grid-template-columns: repeat(auto-fit, minmax(16rem, 1fr)); gap: 6px }
.choice { padding-block: 5px; gap: 8px }
img { flex: none }
.score { margin-inline-start: auto; font-size: 0.8rem; white-space: nowrap }
.score b { font-size: 1.25rem }
