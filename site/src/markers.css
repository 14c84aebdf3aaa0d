.goal { fill: #f0c36c1c; stroke: var(--gold); stroke-width: 2; stroke-linejoin: round }
.goal.beyond { fill: none; stroke-width: 1.5; stroke-opacity: 0.45; stroke-dasharray: 3 4 }
.trail { fill: none; stroke: var(--gold); stroke-width: 4.5; stroke-linecap: round; stroke-dasharray: 0 8 }

.marker { --tone: var(--missed); color: var(--tone); cursor: pointer; outline: none }
.marker.kept { --tone: var(--kept); color: var(--night) }
.frame { fill: transparent; stroke: var(--tone); stroke-width: 3; stroke-linejoin: round }
.token { fill: var(--night); stroke: var(--tone); stroke-width: 2; transition: fill 0.4s }
.kept .token { fill: var(--kept); stroke: var(--night) }
.marker:hover .token, .marker[aria-pressed="true"] .token { stroke: white; stroke-width: 3 }
.gap { fill: var(--tone); stroke: var(--night); stroke-width: 1.5 }
.pinhead > circle { fill: var(--moonlight); stroke: var(--night); stroke-width: 1.5 }
.pinhead :global(svg) { fill: currentColor }
.marker text { fill: var(--night); font: 700 13px var(--font-sans) }
