svg { display: block; width: 100%; height: 7.5rem }
line, circle { stroke: currentColor; stroke-width: 2 }
text { fill: var(--faded); font-size: 0.75rem }
.level { stroke: var(--line); stroke-width: 1 }

.guided { color: var(--chalk); fill: currentColor }
.freehand { color: var(--faded); fill: var(--panel) }
.freehand line { stroke-dasharray: 3 4 }

.legend { display: flex; justify-content: end; gap: 1rem; font-size: 0.82rem }
.legend span { display: inline-flex; align-items: center; gap: 0.4em }
.legend span::before { content: ""; width: 0.8em; height: 0.8em; border: 2px solid; border-radius: 50% }
.legend .guided::before { background: currentColor }
