.soil { stroke: #fff; stroke-opacity: 0.3; stroke-width: 0.8 }
.crop { fill: var(--farm) }
.furrow { fill: var(--furrow) }
.grass { fill: var(--grazing) }
.tuft { fill: none; stroke: var(--tuft); stroke-width: 0.9 }
.fence { fill: none; stroke: #8a6a35; stroke-width: 1.1; stroke-linecap: round; opacity: 0.75 }
.village { fill: var(--village) }
.signs { fill: #fff; stroke: #4a3520; stroke-width: 1.4; stroke-linejoin: round }
.wall { fill: #fbf1dc }
.thatch { fill: #6b4423 }
.forest { fill: #143a27 }
.old-trees { --leaf: var(--old-forest) }
.contour { fill: none; stroke: #7a5230; stroke-width: 0.8; stroke-linecap: round; opacity: 0.4 }

text { text-anchor: middle }
.grid-labels { fill: #776a52; font-size: 9.5px }
.altitude {
  fill: #6d4a2b;
  font-size: 10px;
  font-style: italic;
  paint-order: stroke;
  stroke: #eadcc0;
  stroke-width: 3px;
  stroke-linejoin: round;
}
