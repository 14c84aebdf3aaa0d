.picker { width: 44rem }
h3 { margin: 1rem 0 0.5rem; color: var(--faint) }
.near, .far { display: grid; gap: 0.4rem }
.near { grid-template-columns: repeat(auto-fill, minmax(11rem, 1fr)) }
.far { grid-template-columns: repeat(auto-fill, minmax(3.9rem, 1fr)) }

.world {
  display: grid;
  place-content: center;
  min-height: 2.9rem;
  border: 1px solid var(--line);
  border-radius: 9px;
  background: var(--night);
  font: 1.05rem/1.15 var(--font-heading);
  text-align: center;
}
.near .world { min-height: 3.6rem }
.near b { margin-right: 0.2rem; color: var(--gold) }
.world:hover { border-color: var(--faint) }
.world[aria-current] { border-color: var(--gold); box-shadow: 0 0 0 1px var(--gold) }
