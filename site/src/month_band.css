.month { cursor: pointer; outline: none }
.tile { fill: var(--clay); transition: fill 0.15s }
.odd-year .tile { fill: #c48a5e }
.month:hover .tile { fill: #e9be94 }
.month[aria-pressed="true"] .tile { fill: #ffedc4 }
.leap { fill: #8fc7d1 }
.month[aria-pressed="true"] .leap { fill: #c6eef4 }
text { fill: var(--ink) }
.changed text { fill: #701200; font-weight: 700 }
