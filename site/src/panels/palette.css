.mixes { display: grid; grid-template-columns: repeat(auto-fit, minmax(10rem, 1fr)); gap: 6px }
.mix { position: relative; display: grid }
.edit {
  position: absolute;
  inset: 3px 2px auto auto;
  width: 24px;
  min-width: 0;
  height: 24px;
  min-height: 0;
  color: var(--muted-foreground);
}
.choice { gap: 8px; padding: 6px 7px }
.choice :is(.range, .readiness) { display: inline-block; font-size: 0.8rem }
.range { margin-inline-end: 6px }
.choice .readiness { color: var(--primary-text) }
.choice .never { color: light-dark(#a8431a, #f0a080) }

.swatch {
  display: grid;
  flex: none;
  place-items: center;
  width: 28px;
  height: 28px;
  border-radius: 50%;
  background: var(--leaf);
  color: #0c2415;
}

.season-picker { display: flex; align-items: center; gap: 10px }
.segmented { flex: 1 }
.segmented button { flex: 1; min-width: 0; padding-inline: 0 }
.segmented [aria-pressed="true"] { background: var(--primary); color: var(--primary-foreground) }

.tools { display: grid; grid-template-columns: repeat(3, 1fr); gap: 6px }
.tools button { padding-inline: 6px }
.tools [aria-pressed="true"] { border-color: var(--primary); box-shadow: 0 0 0 1px var(--primary) }
.switches { display: flex; flex-wrap: wrap; gap: 6px 16px }

@media (width < 480px) {
  .swatch { width: 8px; height: 100%; border-radius: 4px }
  .swatch > :global(svg) { display: none }
  .edit { inset: auto 2px 20px auto }
}
