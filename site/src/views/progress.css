#progress {
  display: grid;
  grid-template-columns: minmax(0, 1fr);
  gap: 0.5rem;
  padding: 0.8rem 1rem;
  border-radius: 16px;
  background: var(--panel);
  scroll-margin-block: 1rem;
}

h2 { font-size: 1.2rem }
h3 { margin: 0 0 0.5rem; font-size: 1rem }
ul { display: grid; gap: 0.5rem; margin: 0; padding: 0; list-style: none }
li { display: flex; flex-wrap: wrap; justify-content: space-between; gap: 0 1rem; margin: 0 }
li b { color: var(--saffron) }
li p { width: 100% }
.change { color: var(--chalk) }
