/* The map is like a sheet of paper, and keeps its colors in the dark. */
.map { position: relative; background: var(--paper); user-select: none }
svg { display: block; max-width: 100%; height: auto }

#surface {
  position: absolute;
  width: 100%;
  inset: 0;
  cursor: crosshair;
  touch-action: none;
  will-change: opacity;
}
#surface:focus-visible { outline-offset: -3px }
#surface.looking { cursor: inherit; touch-action: inherit }

.cursor {
  fill: none;
  stroke: #fff;
  stroke-width: 2.5;
  stroke-linecap: round;
  filter: drop-shadow(0 0 1.2px #000);
  scroll-margin: 4px;
}
