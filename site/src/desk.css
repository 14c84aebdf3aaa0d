.desk {
  padding: 0.4rem 0.75rem 0.5rem;
  border-radius: 14px;
  background: linear-gradient(160deg, #e6bc90, #cd9766);
  box-shadow: inset 0 2px 2px #fff6, inset 0 -3px 5px #5b2e0c55, 0 6px 18px #0007;
  color: var(--ink);
}

/* It stays in reach while the festivals are scrolled, unless it would leave them little room. */
@media (min-height: 480px) {
  .desk { position: sticky; top: 0.4rem; z-index: 1 }
}

.desk button:focus-visible { outline: 2px solid var(--ink); outline-offset: 2px }
.chooser { display: flex; align-items: center; justify-content: space-between; margin-bottom: 0.3rem }
h3 { margin: 0; color: inherit; font-size: min(1.3rem, 4.6vw); font-weight: 700; white-space: nowrap }
h3 small { color: inherit; font-size: min(1rem, 3.4vw); font-weight: 400 }
.step { display: grid; place-items: center; width: 2.75rem; height: 2.25rem; border-radius: 8px; color: inherit }
.step:hover { background: #fff4 }
.step:disabled { opacity: 0.3 }

.acts { display: grid; grid-template-columns: repeat(3, 1fr); gap: 0.5rem }
.act {
  display: grid;
  padding: 0.4rem 0;
  border-radius: 9px;
  background: var(--ink);
  color: #ffedc4;
  font-weight: 600;
  line-height: 1.25;
  text-align: center;
}
.act small { color: #e6bc90; font-weight: 400 }
.act:hover { background: #563319 }
.act:active { translate: 0 1px }
.act.refused { opacity: 0.5 }

.watched { display: grid; grid-template-columns: 1fr auto; align-items: center; gap: 0.5rem; margin-top: 0.5rem }
.watched p { display: grid; margin: 0; line-height: 1.25 }
.watched b { font-family: var(--font-heading) }
.reach { font-size: 0.9375rem }
.pin { display: flex; align-items: center; justify-content: center; gap: 0.3rem; width: 5.5rem; min-height: 2.75rem }

.news { min-height: 2.6em; margin: 0.45rem 0 0; font-size: 0.875rem; line-height: 1.3; text-align: center; align-content: center }
