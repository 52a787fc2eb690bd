.pencil-line { fill: none; stroke: var(--pencil); stroke-linecap: round; stroke-linejoin: round }
.waves { stroke-width: 0.85 }
.crosses { stroke-width: 0.5 }
