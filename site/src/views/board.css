/* The whole board has to fit in the window, since a finger on it can't scroll. */
.workbench { position: relative; width: min(100%, max(16rem, 100dvh - 5rem)); justify-self: center }

@media (min-width: 62.01rem) { .workbench { position: sticky; top: 1rem } }

.board {
  container-type: inline-size;
  display: grid;
  overflow: hidden;
  border-radius: 18px;
  box-shadow: 0 6px 0 #2b180c, 0 16px 30px rgb(0 0 0 / 0.45);
  cursor: crosshair;
  touch-action: none;
  user-select: none;
  -webkit-user-select: none;
}

.held { position: fixed; left: var(--left); top: var(--top); width: var(--width) }

/* This keeps the board's place in the page while it's held. */
.room { aspect-ratio: 1 }

.board > :global(*) { grid-area: 1 / 1 }

.board > :global(#guide) { pointer-events: none }

.invitation {
  place-self: center;
  text-align: center;
  font: italic 6.8cqw / 1.15 var(--font-heading);
  pointer-events: none;
}

/* This fits inside a guide that dips to half the radius. */
.compact { max-width: 24cqw; line-height: 1 }

.invitation small { display: block; font-size: 0.5em; color: inherit; opacity: 0.85 }

.below { display: grid; margin-top: 1rem; text-align: center }

/* There's no height to spare here, so the button goes beside the words. */
@media (min-width: 62.01rem) {
  .below { grid-template: auto 1fr / minmax(0, 1fr) auto; column-gap: 0.5rem; text-align: start }
  .below > :global(.take-back) { grid-area: 1 / 2 / 3 }
}

.caption { min-height: 1.6em; color: var(--faded) }

/* Here the words wrap, and their height would move the board between strokes. */
@media (min-width: 62.01rem) and (max-height: 40rem) { .caption { min-height: 3.2em } }

.taken-back { color: var(--cream) }
.refusal { color: var(--chili) }

.key { display: inline-flex; align-items: center; gap: 0.4em; margin-inline: 0.6em }
.key::before { content: ""; width: 0.85em; height: 0.85em; border-radius: 50% }
.key.circle::before { border: 2px dashed white }
.key.over::before { background: #e26c42 }
.key.under::before { background: #52ae8e }
