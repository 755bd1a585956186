.halo, .weak-planted, .old-casing, .weak-old { fill: none; stroke-linejoin: round }
.halo { stroke: #fff; stroke-width: 3.8 }
.weak-planted { stroke: var(--alarm); stroke-width: 2 }

/* Old forest's outline is pale and dashed. A dash turns each corner. */
.old-casing { stroke: #0c2415; stroke-width: 4 }
.weak-old {
  stroke: var(--weak-forest);
  stroke-width: 2;
  stroke-dasharray: 4 2.3;
  stroke-dashoffset: 2;
}

.rank circle { fill: var(--alarm); stroke: #fff; stroke-width: 1.5 }
.rank text { fill: #fff; font-size: 10.5px; font-weight: 700; text-anchor: middle }

.cut-off { fill: var(--alarm); opacity: 0.55 }
.spotlit { fill: var(--alarm) }

@media (prefers-reduced-motion: no-preference) {
  .spotlit { animation: throb 0.7s infinite alternate }
}
@keyframes throb { to { opacity: 0.15 } }
