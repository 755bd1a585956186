.planted { fill: #8b6642; stroke: #6c4c2e; stroke-width: 0.8 }
.veil { fill: #8d8a86; opacity: 0.25 }
.hatch { fill: #5d5852; opacity: 0.3 }
