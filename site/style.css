@import "stet/look";

@palette { color: #e9b963; gray: cool }

/* It's always night here. A view's own styles are in the .css file beside it. */
:root {
  color-scheme: dark;
  --night: #10142b;
  --panel: #1a2040;
  --line: #333c6b;
  --moonlight: #fdf6dc;
  --faint: #aab0d2;
  --gold: #f0c36c;
  --clay: #d6a273;
  --ink: #37200f;
  --kept: #86e0ae;
  --missed: #ff9d8a;
  --market: #f48fc0;

  --font-heading: "Iowan Old Style", "Palatino Linotype", Palatino, Georgia, "Liberation Serif", serif;
}

@media (min-width: 100rem) and (min-height: 58rem) {
  :root { font-size: 118% }
}

.spring { --season: #8fd47f }
.summer { --season: #f5d75e }
.autumn { --season: #f58c54 }
.winter { --season: #82b8f7 }

html { background: url(./stars.svg) fixed, radial-gradient(circle at 32% 50%, #1a2150, var(--night) 65%) fixed var(--night) }
body { background: none }
h2, h3 { font-family: var(--font-heading); font-weight: 500 }

.wheel { display: block; width: 100%; user-select: none }
.wheel text { font-family: var(--font-heading); text-anchor: middle; dominant-baseline: central }

.emblem { flex: none; width: 1em; height: 1em; color: var(--season) }

dialog { max-width: calc(100vw - 1rem); border: 1px solid var(--line); background: var(--panel); color: var(--moonlight) }
dialog::backdrop { background: #060817cc }
dialog > header { display: flex; align-items: center; justify-content: space-between; margin-bottom: 0.75rem }
dialog h2 { margin: 0; color: var(--gold); font-size: 1.5rem }
