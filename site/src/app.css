.page { max-width: 110rem; margin-inline: auto; padding: 0 1rem 1rem; background: none; color: var(--moonlight) }
.masthead { display: flex; align-items: center; gap: 0.25rem; min-height: 3.25rem }
h1 { margin: 0 auto 0 0; color: var(--gold); font-size: clamp(1rem, 4.4vw, 1.45rem); font-weight: 500 }

main, .changing { display: flex; flex-direction: column; gap: 0.65rem }

/* While the tools are in the window, the page's end isn't. So no move scrolls them by making the
   page shorter, or brings in a scroll bar. */
.changing { min-height: 100vh }

.intro h2 { margin: 0; font-size: 1.6rem; font-weight: 500 }
.intro small { margin-right: 0.3rem; color: var(--faint); font-size: 0.8rem; letter-spacing: 0.12em; text-transform: uppercase }
.intro p { margin: 0.1rem 0 0; color: var(--faint); font: italic 1.05rem/1.25 var(--font-heading) }

/* It's at the foot of the window wherever the page is scrolled, and covers nothing at the end. */
.unsaved {
  position: sticky;
  bottom: 0;
  z-index: 2;
  margin: 0.65rem -1rem 0;
  padding: 0.2rem 0.5rem;
  background: var(--missed);
  color: var(--ink);
  font-size: min(0.9rem, 4vw);
  font-weight: 600;
  text-align: center;
}

/* On a narrow screen the spiral goes edge to edge, with its buttons below it. */
@media (max-width: 59.99rem) {
  .page { max-width: 42rem }
  .stage { margin-inline: -0.75rem }
  .stage :global(.zoomable) { padding-bottom: 1.6rem }
  .masthead button { padding-inline: 0.35rem }
}

/* On a wide screen the spiral stays in view, and everything else is in a column beside it. */
@media (min-width: 60rem) {
  .page { position: relative; min-height: 100dvh; padding-left: calc(min(100%, 110rem) - 32rem) }
  .stage {
    position: fixed;
    top: 50%;
    left: calc(50% - 16rem);
    width: min(100dvh - 1.5rem, min(100%, 110rem) - 35rem);
    translate: -50% -50%;
  }
}
