.scorecard { display: flex; align-items: center; gap: 1.1rem }
.score { flex: none; width: 6.2rem; text-align: center; color: var(--saffron) }
.score b {
  display: block;
  font: 700 3.7rem / 1 var(--font-heading);
  font-variant-numeric: lining-nums;
}

.score small { display: block; color: var(--faded) }
.empty-score { color: var(--faded) }
h2 { font-size: 1.5rem; line-height: 1.2 }
h2 + p { margin-top: 0.25rem; color: var(--faded) }

@container (max-width: 28rem) {
  .scorecard { gap: 0.6rem }
  .score { width: 5rem }
  .score b { font-size: 3rem }
  h2 { font-size: 1.2rem }
}
