circle { fill: #0c1024; stroke: var(--season); stroke-opacity: 0.5; stroke-width: 2 }
.big-moon { --moon-edge: #59618f; --moon-edge-width: 0.03; filter: drop-shadow(0 0 12px #fdf6dc55) }
.title { fill: var(--moonlight); font-size: 21px }
.weather { fill: var(--season); font-size: 18px; font-style: italic }
.verdict { fill: var(--missed); font-size: 25px }
.kept .verdict { fill: var(--kept) }
