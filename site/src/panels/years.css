.years {
  display: grid;
  grid-template-columns: 7.6rem minmax(0, 1fr);
  gap: 4px 10px;
  padding: 10px 16px 8px 14px;
  border-top: 1px solid var(--border);
}

.now { display: flex; align-items: center; gap: 8px }
.now button { flex: none; border-radius: 50% }
h2 { margin: 0; font-family: var(--font-heading); font-size: 1.2rem; white-space: nowrap }

/* The thumb lines up with the middle of each year's column. */
input { align-self: center; width: calc(100% - 100% / 31 + 16px); margin: 0 calc(50% / 31 - 8px) }

.names { margin: 0; padding: 0; list-style: none; text-align: end }
.names li { margin: 0; color: var(--muted-foreground); font-size: 11.5px; line-height: 16px }

.chart { position: relative; isolation: isolate; cursor: ew-resize; touch-action: pan-y; user-select: none }
.band {
  --tint: light-dark(var(--group), color-mix(in oklab, var(--group), white 25%));
  --strength: 22%;
  position: absolute;
  container-type: inline-size;
}
.band:not(.linked) {
  z-index: -1;
  background: linear-gradient(var(--border) 0 0) center / 100% 3px no-repeat;
}
.band > div {
  position: absolute;
  inset: 1px;
  overflow: hidden;
  padding-inline: 4px;
  border-radius: 5px;
  border-inline-start: 3px solid var(--tint);
  background: color-mix(in srgb, var(--tint) var(--strength), transparent);
  font-size: 12px;
  line-height: 28px;
  white-space: nowrap;
}
/* The year's marker shows through a band, but not through its words. */
.words { padding-block: 3px; background: color-mix(in srgb, var(--tint) var(--strength), var(--card)) }
.band.current { --strength: 42% }
@container (width < 260px) {
  .area { display: none }
}
@container (width < 136px) {
  .since { display: none }
}
@container (width < 26px) {
  .band > div { padding: 0; text-align: center }
}
@container (width < 16px) {
  .band b { display: none }
}

.marker {
  position: absolute;
  inset-block: -3px;
  background: linear-gradient(var(--primary-text) 0 0) center / 2px 100% no-repeat;
  pointer-events: none;
}

.axis { position: relative; grid-column: 2; height: 16px }
.axis span {
  position: absolute;
  display: flex;
  justify-content: center;
  color: var(--muted-foreground);
  font-size: 11px;
}

@media (width < 480px) {
  .years { grid-template-columns: 3.6rem minmax(0, 1fr) }
  .now { grid-column: 1 / -1 }
  input { grid-column: 2 }
  .names { grid-column: 1 }
}
