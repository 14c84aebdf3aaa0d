.tally { display: flex; flex-wrap: wrap; justify-content: space-between; gap: 0 1rem; margin: 0; color: var(--faint); font-size: min(0.9rem, 3.1vw) }
.tally strong { color: var(--gold); font: 1.35em var(--font-heading) }
.outlook { margin: 0; color: var(--moonlight); font-size: 0.9rem; text-align: end }
.dead-end { color: var(--missed); font-weight: 600 }

.festivals { display: grid; gap: 0.45rem; margin: 0; padding: 0; list-style: none }
li { margin: 0; padding: 0.45rem 0.6rem 0.55rem; border-radius: 12px; background: var(--panel) }
.heading { display: flex; flex-wrap: wrap; align-items: center; gap: 0.1rem 0.45rem; color: var(--gold) }
h3 { margin: 0 auto 0 0; color: var(--moonlight); font-size: 1.1rem }
h3 small { color: var(--faint); font-size: 0.9rem; font-style: italic }
.needs { display: flex; flex-wrap: wrap; justify-content: center; gap: 0 0.6em; color: var(--moonlight); font-size: 0.8rem }
.need { display: inline-flex; align-items: center; gap: 0.25rem }

.years { display: flex; gap: 0.35rem; margin-top: 0.35rem }
.year {
  display: grid;
  flex: 1;
  justify-content: center;
  padding: 0.3rem 0.2rem;
  border: 1px solid var(--line);
  border-radius: 8px;
  color: var(--missed);
  font-size: min(0.85rem, 3.1vw);
  line-height: 1.3;
  text-align: center;
  transition: background-color 0.3s;
}
.year b { margin-right: 0.15rem; color: var(--moonlight); font-family: var(--font-heading) }
.year:hover { border-color: var(--faint) }
.year.kept { background: #86e0ae22; color: var(--kept) }
.year.pinned { background: #86e0ae44; color: var(--moonlight) }
.pinned .standing :global(svg) { width: 1.1em; height: 1.1em; margin-left: 0.2em; fill: currentColor; vertical-align: -0.2em }
.year[aria-pressed="true"] { border-color: var(--gold); box-shadow: 0 0 0 1px var(--gold) }

@media (max-width: 30rem) {
  .year b { display: block }
  .year .needs { font-size: 0.65rem }
}
