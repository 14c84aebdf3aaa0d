.almanac { margin: 0; padding: 0 0.6rem; color: var(--faint); font-size: min(0.85rem, 3.4vw); list-style: none }
.almanac li { display: flex; align-items: center; gap: 0.55rem; margin: 0 }

.help { width: 38rem }
.help p { margin: 0 0 0.7rem; line-height: 1.45 }
.help strong { color: var(--gold) }
.keys { display: grid; grid-template-columns: repeat(auto-fit, minmax(14rem, 1fr)); gap: 0 2rem }
