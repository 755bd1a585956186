/* Whoever draws the trees sets --leaf. */
.shade { fill: color-mix(in oklab, var(--leaf) 45%, #06140c); opacity: 0.8 }
.crown { fill: var(--leaf) }
.sunlit { fill: color-mix(in oklab, var(--leaf) 76%, #f4ffc4) }
