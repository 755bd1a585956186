/* The zoom buttons sit at the end of this line. Its height is fixed so that nothing jumps. */
.readout {
  display: flex;
  align-items: center;
  height: 42px;
  margin: 0;
  padding-inline: 14px 120px;
  overflow: hidden;
  font-size: 0.9rem;
  line-height: 1.3;
}

.legend {
  display: flex;
  flex-wrap: wrap;
  gap: 2px 12px;
  margin: 0;
  padding: 7px 14px;
  color: var(--muted-foreground);
  font-size: 0.78rem;
  list-style: none;
}
li { display: flex; align-items: center; gap: 5px; margin: 0 }
i { width: 13px; height: 13px; border-radius: 4px }

.old { background: var(--old-forest) }
.tall { background: #5cb86b }
.short { background: radial-gradient(#8fd06a 28%, #8b6642 34%) }
.farmed { background: repeating-linear-gradient(60deg, var(--farm) 0 3px, var(--furrow) 0 4px) }
.staked { border: 1.5px dotted #4a3520; background: #d9efd9 }
.settled {
  background:
    conic-gradient(from 135deg at 50% 0, #6b4423 90deg, #0000 0) 50% 2px / 11px 5px no-repeat,
    linear-gradient(#fbf1dc 0 0) 50% 7px / 7px 4px no-repeat var(--village);
}
.grazed { background: var(--grazing) }
.sign { width: 13px; height: 13px; border-radius: 4px; background: var(--farm) }
.unsuited { background: repeating-linear-gradient(-45deg, #cbc6ba 0 3px, #9a958c 0 4px) }
.weak { border: 2px solid var(--alarm) }
.weak-forest { outline: 1.5px dashed var(--weak-forest); outline-offset: -3px }
.crossing { width: 16px; height: 0; border-top: 3px dotted #3c74e0; border-radius: 0 }

@media (width < 600px), (height <= 500px) {
  .readout { padding-inline-start: 10px; font-size: 0.76rem; line-height: 1.15 }
}
@media (width < 600px) {
  .readout { height: 56px }
}
