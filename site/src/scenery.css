.sign { fill: #f4bb45; font: 700 19px var(--font-heading); text-anchor: middle }
.notice { fill: #33293a; font-size: 10px; font-weight: 700; text-anchor: middle }
.window { fill: var(--window, #fff6) }
