circle { fill: #080b1a; stroke: var(--moon-edge, #c9cde6); stroke-width: var(--moon-edge-width, 0.14) }
path { fill: var(--moonlight) }
