.planted { fill: #8b6642; stroke: #6c4c2e; stroke-width: 0.8 }
/* The soil turns green once the trees are tall enough for the chosen animal. */
.usable { fill: color-mix(in oklab, var(--leaf) 55%, #0d3a1e); stroke: #1d4a2b; stroke-width: 0.8 }
.veil { fill: #8d8a86; opacity: 0.25 }
.hatch { fill: #5d5852; opacity: 0.3 }
