.portrait {
  display: block;
  flex: none;
  width: var(--portrait, 2.5rem);
  height: var(--portrait, 2.5rem);
  border-radius: 50%;
  background: color-mix(in srgb, currentColor 24%, white);
}

.ink { fill: none; stroke: #2a2230; stroke-width: 1.3; stroke-linecap: round }
.hat { stroke: #0004; stroke-width: 1 }
