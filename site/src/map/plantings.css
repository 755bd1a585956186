.planted { fill: #8b6642; stroke: #6c4c2e; stroke-width: 0.8 }
/* A cell whose season hasn't come is only staked out. */
.waiting {
  fill: color-mix(in oklab, var(--leaf) 30%, #fff);
  stroke: #4a3520;
  stroke-width: 1.4;
  stroke-dasharray: 2 2.02;
  stroke-dashoffset: 1;
}
/* The soil turns green once the trees are tall enough for the chosen animal. */
.usable { fill: color-mix(in oklab, var(--leaf) 55%, #0d3a1e); stroke: #1d4a2b; stroke-width: 0.8 }
.veil { fill: #8d8a86; opacity: 0.25 }
.hatch { fill: #5d5852; opacity: 0.3 }

.number-casing, .season-numbers { fill: none; stroke-linecap: round; stroke-linejoin: round }
.number-casing { stroke: #1c160c; stroke-width: 6.5 }
.season-numbers { stroke: #fff; stroke-width: 2.3 }
