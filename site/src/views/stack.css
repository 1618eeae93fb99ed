header {
  display: flex;
  flex-wrap: wrap;
  align-items: baseline;
  justify-content: space-between;
  gap: 0 1rem;
}

h2 { font-size: 1.2rem }
.figures { display: flex; gap: 0.9rem; color: var(--faded) }
.figures b { color: var(--cream) }

.rotis {
  display: grid;
  grid-template-columns: repeat(8, minmax(0, 1fr));
  gap: 0.2rem;
  margin-top: 0.3rem;
}

.roti {
  display: grid;
  grid-template-columns: 100%;
  place-items: center;
  padding: 0;
  border-radius: 50%;
  cursor: pointer;
  animation: land 400ms ease-out;
}

.roti > :global(*) { grid-area: 1 / 1 }
.roti span {
  font: 700 clamp(0.85rem, 3vw, 1.25rem) / 1 var(--font-sans);
  color: #3a1c08;
  text-shadow: 0 0 6px #f1d9a4, 0 0 3px #f1d9a4;
}

.roti:hover { background: var(--line) }
.roti[aria-current="true"] { box-shadow: inset 0 0 0 2px var(--saffron) }

.vacant {
  display: grid;
  place-items: center;
  aspect-ratio: 1;
  margin: 10%;
  border: 1.5px dashed var(--line);
  border-radius: 50%;
  color: var(--faded);
}

@keyframes land { from { opacity: 0; transform: translateY(-40%) scale(1.3) } }
@media (prefers-reduced-motion: reduce) { .roti { animation: none } }
