header { display: flex; flex-wrap: wrap; align-items: center; gap: 4px; padding-block: 10px }
hgroup { display: flex; flex: 1; flex-wrap: wrap; align-items: baseline; gap: 0 16px }
h1 { font-size: 1.55rem; color: var(--primary-text); white-space: nowrap }
p { margin: 0; color: var(--muted-foreground) }

@media (width < 700px) {
  hgroup { flex-basis: 100% }
}

@media (width < 600px), (height <= 500px) {
  header { justify-content: space-between; gap: 0; padding-block: 4px }
  h1 { font-size: 1.3rem }
  p { display: none }
}
