.seals { display: inline-flex; justify-content: center }
.seal { width: 1em; height: 1em; color: var(--faint) }
.earned { color: var(--gold); fill: currentColor }
