.almanac { margin: 0; padding: 0 0.6rem; color: var(--faint); font-size: min(0.85rem, 3.4vw); list-style: none }
.almanac li { display: flex; align-items: center; gap: 0.55rem; margin: 0 }
