.habits {
  display: grid;
  grid-template-columns: auto minmax(0, 1fr);
  align-items: center;
  gap: 0.5rem 1.2rem;
  padding: 0.8rem 1rem;
  border-radius: 16px;
  background: var(--panel);
}

header, .advice { grid-column: 1 / -1 }
header {
  display: flex;
  flex-wrap: wrap;
  align-items: center;
  justify-content: space-between;
  gap: 0.4rem 1rem;
}

h2 { font-size: 1.2rem }
.advice { color: var(--faded); font-size: 0.82rem }

.pictures { display: flex; justify-content: center; gap: 0.7rem }
figure { width: 7.6rem; margin: 0 }
figcaption { margin-top: 0.2rem; color: var(--faded); font-size: 0.8rem; text-align: center }

ul { display: grid; gap: 0.2rem; margin: 0; padding: 0; list-style: none }

li {
  display: grid;
  grid-template-columns: 4.2rem auto 1fr;
  align-items: center;
  gap: 0 0.6rem;
  margin: 0;
  color: var(--faded);
  line-height: 1.25;
}

.pips { display: flex; gap: 3px }
.pips i { width: 0.6rem; height: 0.6rem; border-radius: 50%; background: var(--line) }
.pips .agrees { background: currentColor }
.tally, li p { font-size: 0.82rem }
.habit { color: var(--saffron) }
li p { grid-column: 1 / -1; display: flex; align-items: baseline; gap: 0.6rem }
.how { color: var(--cream) }
.strength { flex: none; margin-left: auto; color: var(--chalk) }

@container (max-width: 32rem) {
  .habits { grid-template-columns: minmax(0, 1fr) }
  figure { width: 8.5rem }
}
