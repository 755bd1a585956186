.mixes { display: grid; grid-template-columns: repeat(auto-fit, minmax(12rem, 1fr)); gap: 6px }
.mix { position: relative; display: grid }
.edit {
  position: absolute;
  inset: 3px 2px auto auto;
  width: 24px;
  min-width: 0;
  height: 24px;
  min-height: 0;
  color: var(--muted-foreground);
}
.choice { gap: 8px; padding: 6px 7px }
.choice :is(.range, .readiness) { display: inline-block; font-size: 0.8rem }
.choice strong { padding-inline-end: 18px }
.range { margin-inline-end: 6px }
.choice .readiness { color: var(--primary-text) }
.choice .never { color: light-dark(#a8431a, #f0a080) }

.swatch {
  display: grid;
  flex: none;
  place-items: center;
  width: 28px;
  height: 28px;
  border-radius: 50%;
  background: var(--leaf);
  color: #0c2415;
}

.season-picker { display: flex; align-items: center; gap: 10px }
.segmented { flex: 1 }
.segmented button { flex: 1; min-width: 0; padding-inline: 0 }
.segmented [aria-pressed="true"] { background: var(--primary); color: var(--primary-foreground) }

.tools { display: grid; grid-template-columns: repeat(3, 1fr); gap: 6px }
.tools button { gap: 4px; padding-inline: 4px }
.tools [aria-pressed="true"] { border-color: var(--primary); box-shadow: 0 0 0 1px var(--primary) }
.switches { display: flex; flex-wrap: wrap; gap: 6px 16px }

/* On a phone, all the choices have to fit on one screen with the map. */
@media (width < 600px), (height <= 500px) {
  .panel.palette { gap: 6px; padding: 6px }
  h2 { position: absolute; width: 1px; height: 1px; overflow: hidden; clip-path: inset(50%) }
  .mixes { grid-template-columns: repeat(auto-fit, minmax(9.5rem, 1fr)); gap: 4px }
  .choice { gap: 6px; padding: 3px 5px; line-height: 1.2 }
  .choice :is(small, .range, .readiness) { display: block; font-size: 0.78rem }
  .swatch { width: 8px; height: 100%; border-radius: 4px }
  .swatch > :global(svg) { display: none }
  .season-picker { padding-inline-start: 6px }
  .tools button {
    flex-direction: column;
    gap: 0;
    min-width: 0;
    height: auto;
    padding: 2px 0;
    font-size: 0.78rem;
    line-height: 1.15;
  }
}

/* Under the map, there's room for only one row of tools. */
@media (width < 600px) and (orientation: portrait) {
  .tools { grid-template-columns: repeat(6, 1fr); gap: 3px }
}
