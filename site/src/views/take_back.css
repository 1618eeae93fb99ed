/* It keeps its room while it's empty, so that nothing moves as the button comes and goes. */
.take-back { display: grid; place-items: center; align-self: start; min-height: 2.75rem }
button { padding-block: 0.3rem; white-space: normal }
small { color: var(--faded) }

@media (min-width: 62.01rem) { .take-back { width: 10.5rem; justify-items: end; text-align: end } }

/* A phone on its side only has room beside the board. */
@media (35rem <= width <= 62rem) and (min-aspect-ratio: 5 / 3) {
  .take-back { position: absolute; top: 7rem; left: calc(100% + 0.75rem); width: 8rem }
}
