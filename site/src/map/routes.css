path { fill: none; stroke-linecap: round }
.casing { stroke: #fff; stroke-width: 4.2; opacity: 0.9 }
.walk, .leap { stroke: var(--group); stroke-width: 2.2 }
.leap { stroke-dasharray: 0.1 5; stroke-width: 3 }

.traveler { transition: translate 0.8s ease-in-out }
.traveler circle { fill: #fff; stroke: var(--group); stroke-width: 1.5 }
@media (prefers-reduced-motion: reduce) {
  .traveler { display: none }
}

.patch rect { fill: #fffdf6; stroke: #0005; transition: fill 0.3s }
.patch text { fill: #3b3629; font-size: 11.5px; font-weight: 600; text-anchor: middle }
.linked rect { fill: var(--group); stroke: #fff; stroke-width: 1.5 }
.linked text { fill: #fff }
