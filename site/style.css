@import "stet/look";

@palette { color: #f2b134; gray: warm }

:root {
  --cloth: #102b2c;
  --panel: #173a3b;
  --line: #2d5857;
  --cream: #f8eedb;
  --faded: #aec7bf;
  --saffron: #f6bd4f;
  --chili: #ff8f73;
  --mint: #6fe0c0;
  --chalk: #9be8ff;
  --font-heading: "Iowan Old Style", "Palatino Linotype", Palatino, Georgia, serif;
  --radius: 10px;
}

html, body { background: var(--cloth) }

.kitchen {
  display: grid;
  grid-template-columns: minmax(26rem, max(26rem, 100dvh - 10.5rem)) minmax(28rem, 38rem);
  grid-template-rows: auto 1fr;
  justify-content: center;
  align-items: start;
  gap: 1rem 2rem;
  padding: 1.1rem 1.5rem;
  background: none;
  color: var(--cream);
}

.kitchen > header {
  display: flex;
  justify-content: space-between;
  align-items: center;
  gap: 1rem;
}

.counter {
  container-type: inline-size;
  grid-area: 1 / 2 / 3;
  display: grid;
  grid-template-columns: minmax(0, 1fr);
  gap: 1.1rem;
}

.kitchen > header button { flex: none }
button:not(.ghost, .link, .plain, .primary, .danger) { background: var(--line) }
.kitchen dialog { background: var(--panel) }

h1, h2, p { margin: 0 }
h1, h2 { font-family: var(--font-heading); letter-spacing: 0 }
h1 { font-size: clamp(1.6rem, 2.5vw, 2rem); line-height: 1.15; color: var(--saffron) }
hgroup p { margin: 0; color: var(--faded) }
canvas { display: block; width: 100%; height: auto }

@media (max-width: 62rem) {
  .kitchen { grid-template-columns: minmax(0, 38rem); padding: 0.9rem; gap: 0.75rem }
  .counter { grid-area: auto }
  h1 { font-size: 1.4rem }
  hgroup p { display: none }
}
