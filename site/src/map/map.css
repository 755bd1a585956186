/* The map is like a sheet of paper, and keeps its colors in the dark. */
.map { position: relative; background: var(--paper); user-select: none }
svg { display: block; width: 100%; height: auto }
