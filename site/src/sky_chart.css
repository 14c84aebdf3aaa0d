.wash { fill: var(--season); opacity: 0.06 }
.rim { fill: none; stroke: var(--season); stroke-width: 3; stroke-linecap: round; opacity: 0.7 }
.quarter text { fill: var(--season); font-size: 24px; letter-spacing: 0.3em; text-transform: uppercase }

.night { fill: color-mix(in oklab, var(--season) 27%, var(--night)); stroke: var(--night); stroke-width: 1.5 }
.awning { fill: var(--market) }
.between { --moon-edge: none; opacity: 0.4 }
