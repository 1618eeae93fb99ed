.breads { display: grid; grid-template-columns: repeat(5, minmax(0, 1fr)); gap: 0.25rem }

.bread {
  display: flex;
  flex-direction: column;
  align-items: center;
  padding: 0.3rem 0.3rem 0.45rem;
  border-radius: 14px;
  line-height: 1.25;
  text-align: center;
  gap: 0;
  cursor: pointer;
  transition: background 150ms;
}

.bread:hover { background: var(--panel) }
.bread[aria-pressed="true"] { background: var(--panel); box-shadow: inset 0 0 0 2px var(--saffron) }

.bread b { margin-top: 0.35rem }
.bread i { font: italic 1rem / 1.2 var(--font-heading); color: var(--faded) }

.cost {
  margin-top: 0.3rem;
  padding: 0.1rem 0.5rem;
  border-radius: 1rem;
  background: var(--line);
  font-size: 0.8rem;
  white-space: nowrap;
}

.costliest .cost { background: var(--chili); color: #2b0d05; font-weight: 700 }

.diagnosis { margin-top: 0.3rem; text-align: center }
.diagnosis small { display: block; color: var(--faded) }

@container (max-width: 28rem) {
  .breads { gap: 0 }
  .bread { padding-inline: 0.1rem }
  .cost { padding-inline: 0.3rem; font-size: 0.68rem }
}
