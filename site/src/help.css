.help { width: 38rem }
.help p { margin: 0 0 0.7rem; line-height: 1.45 }
.help strong { color: var(--gold) }
.keys { display: grid; grid-template-columns: repeat(auto-fit, minmax(14rem, 1fr)); gap: 0 2rem }
