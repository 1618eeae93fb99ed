#reports {
  display: grid;
  grid-template-columns: minmax(0, 1fr);
  gap: 0.5rem;
  padding: 0.8rem 1rem;
  border-radius: 16px;
  background: var(--panel);
  scroll-margin-block: 1rem;
}

header { display: flex; flex-wrap: wrap; align-items: baseline; justify-content: space-between }
header small { color: var(--faded) }
h2 { font-size: 1.2rem }

#reports :global([role="tablist"]) { display: flex; gap: 0; margin: 0; overflow: visible }
#reports :global([role="tab"]) {
  container-type: inline-size;
  flex: 1 1 0;
  flex-direction: column;
  gap: 0;
  min-width: 0;
  height: auto;
  margin: 0;
  padding: 0.25rem 0;
  background: none;
  font-size: 0.82rem;
  line-height: 1.3;
}

#reports :global([aria-selected="true"]) { background: var(--cloth) }
.number { color: var(--cream) }
.guided { color: var(--chalk) }
.freehand { color: var(--faded) }

/* A narrow tab only says the word aloud. */
@container (max-width: 4rem) {
  .word { position: absolute; clip-path: inset(50%); width: 1px; overflow: hidden }
}

h3 { margin: 0.3rem 0 0.5rem; font-size: 1rem }
ul { display: grid; gap: 0.5rem; margin: 0; padding: 0; list-style: none }
li { display: flex; flex-wrap: wrap; justify-content: space-between; gap: 0 1rem; margin: 0 }
li b { color: var(--saffron) }
li p { width: 100% }
.change { color: var(--chalk) }
