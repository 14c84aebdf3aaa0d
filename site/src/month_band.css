.month { cursor: pointer; outline: none }
.tile { fill: var(--clay); transition: fill 0.15s }
.odd-year .tile { fill: #c48a5e }
.month:hover .tile { fill: #e9be94 }
.month[aria-pressed="true"] .tile { fill: #ffedc4 }
.leap { fill: #8fc7d1 }
.month[aria-pressed="true"] .leap { fill: #c6eef4 }
text { fill: var(--ink) }
.changed text { fill: #701200; font-weight: 700 }

/* A fixed month is fired to brick. It keeps a rim of brick while it's chosen. */
.fixed .tile { fill: #86371f }
.fixed.odd-year .tile { fill: #742e1a }
.fixed .leap { fill: #2f5f6b }
.fixed text { fill: #ffedc4 }
.fixed:hover .tile { fill: #9c472b }
.fixed[aria-pressed="true"] :is(.tile, .leap) { stroke: #a8482a; stroke-width: 7; stroke-linejoin: round }
.fixed[aria-pressed="true"] .tile { fill: #f3c9a5 }
.fixed[aria-pressed="true"] text { fill: var(--ink) }
