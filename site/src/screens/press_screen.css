.press { display: grid; grid-template-columns: minmax(0, 1fr) 26rem; align-items: start; gap: 1rem }

.toy-chooser { --toy-size: 3.2rem; display: flex; gap: 0.35rem; max-width: 100%; padding: 2px; overflow-x: auto }

.toy-chooser button {
  display: grid;
  flex: none;
  justify-items: center;
  width: auto;
  padding: 0.35rem 0.7rem;
  border-radius: var(--radius);
  font-size: 0.8rem;
}

.toy-chooser button:hover { background: var(--card) }
.toy-chooser [aria-pressed="true"] { background: var(--card); box-shadow: 0 0 0 2px var(--primary) }

.outcome { position: sticky; top: 4.25rem; display: grid; gap: 1rem; padding: 0.9rem }
.outcome > * { margin: 0 }

.headline { --toy-size: 9.5rem; grid-template-columns: auto 1fr; gap: 0.5rem }
.headline p { display: grid; justify-items: center; gap: 0.2rem; margin: 0; font-size: 1.1rem; text-align: center }
.headline .badge { white-space: normal }
.count { font: 800 3.4rem / 1 var(--font-heading); letter-spacing: -0.03em; overflow-wrap: anywhere }

.supplies h2 { color: var(--muted-foreground); font: inherit }
.supplies ul { display: grid; grid-template-columns: minmax(0, 1.5fr) minmax(0, 1fr) auto; margin: 0.4rem 0 0; padding: 0 }

.supplies li {
  display: grid;
  grid-column: 1 / -1;
  grid-template-columns: subgrid;
  align-items: center;
  gap: 0.6rem;
  margin: 0;
  padding: 0.25rem 0.5rem;
  border-radius: 0.5rem;
}

.supplies strong { font-weight: 400; text-align: end }
.supplies .scarcest { background: var(--selected) }
.supplies .scarcest strong { font-weight: 800 }

.set-up { display: flex; flex-flow: row wrap; align-items: end; gap: 0.5rem; padding-top: 0.9rem; border-top: 1px solid var(--border) }
.set-up label { flex: 1 1 6rem }
.set-up input { width: 100% }
.set-up button { align-self: end }

@media (max-width: 900px) {
  .press { grid-template-columns: minmax(0, 1fr) }

  /* The count stays in sight above the runs, and the rest of its card goes below them. */
  .outcome { display: contents }
  .headline { --toy-size: 5.5rem; position: sticky; top: 3.5rem; z-index: 1; order: -1; padding: 0.5rem 1rem; box-shadow: 0 2px 8px #0003 }
  .headline p { display: flex; flex-wrap: wrap; align-items: baseline; justify-content: center; column-gap: 0.5rem }
  .count { font-size: 2.2rem }
}
