.receive { width: 100%; min-height: 2.75rem; font: 700 1.15rem var(--font-heading); box-shadow: 0 0 22px #f0c36c77 }

.presentation { width: 52rem; max-height: calc(100dvh - 1rem); padding: 0.5rem; border: 0; background: none; box-shadow: none }
.presentation::backdrop { background: radial-gradient(circle, #2a2036f5, #060817f5 70%) }
.presentation :global(#tablet) { display: block; width: 100%; max-height: max(20rem, 100dvh - 9rem) }
.praise { margin: 0.4rem 0 0.7rem; font: italic 1.15rem var(--font-heading); text-align: center }
.praise :global(.seals) { margin-right: 0.5rem; vertical-align: -0.1em }
.choices { display: flex; flex-wrap: wrap; justify-content: center; gap: 0.5rem }

@media (prefers-reduced-motion: no-preference) {
  .receive, .presentation :global(#tablet) { animation: rise 0.6s ease-out }
}

@keyframes rise { from { opacity: 0; scale: 0.92 } }
