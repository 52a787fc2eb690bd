path:not(.pencil-line) { stroke-linecap: round; transition: opacity 0.2s, stroke-width 0.2s }

.pencil-line { fill: none; stroke: var(--pencil); stroke-linecap: round; stroke-linejoin: round }
.waves { stroke-width: 0.85 }
.crosses { stroke-width: 0.5 }
