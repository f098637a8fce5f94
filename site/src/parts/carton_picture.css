.carton { --board: light-dark(#dcb988, #8d7049); display: block; width: 100%; overflow: visible }
.kind-cold { --board: light-dark(#d7e5ef, #5d7283) }
.kind-stays { --board: light-dark(#e4e0d9, #57534d) }

.shadow { fill: black; opacity: 0.07 }
.flap { fill: color-mix(in oklab, var(--board), white 25%) }
.right-wall { fill: var(--board) }
.left-wall { fill: color-mix(in oklab, var(--board), black 9%) }
.floor { fill: color-mix(in oklab, var(--board), black 4%) }
.edge { fill: color-mix(in oklab, var(--board), black 20%) }
.tape { fill: var(--kind) }

.pack { stroke: color-mix(in oklab, var(--kind), black 30%); stroke-width: 0.6; stroke-linejoin: round }
.top { fill: color-mix(in oklab, var(--kind), white 85%) }
.left { fill: color-mix(in oklab, var(--kind), white 30%) }
.right { fill: var(--kind) }

@media screen and (prefers-reduced-motion: no-preference) {
  .pack { animation: drop 300ms ease-out backwards }
}

@keyframes drop {
  from { opacity: 0; transform: translateY(-28px) }
}
