.total { display: flex; align-items: center; gap: 0.6rem; font: 800 1.25rem var(--font-heading) }

.order-card { position: relative; display: grid; grid-template-rows: 1fr auto auto; gap: 0.9rem }
.order-card:hover { border-color: var(--primary) }

/* The name's link covers the whole card. */
.order-card h2 a { color: inherit; text-decoration: none }
.order-card h2 a::after { content: ""; position: absolute; inset: 0 }

.stage { --toy-size: 7.5rem; display: flex; flex-wrap: wrap; justify-content: center; gap: 0.5rem 1rem; margin: 0 }
.stage li { display: grid; justify-items: center; gap: 0.25rem; margin: 0; text-align: center; overflow-wrap: anywhere }
.skeleton { width: 9rem; height: 1lh }

/* There's always room for three lines, so the buttons stay put as the figures come and go. */
.order-card hgroup { min-height: 4.5rem }

.place {
  position: absolute;
  inset: 0.6rem auto auto 0.6rem;
  padding: 0.15rem 0.7rem;
  border-radius: 1rem;
  background: var(--primary);
  color: var(--primary-foreground);
  font: 800 0.9rem var(--font-heading);
  pointer-events: none;
}

/* It lies above the link, so a click on a disabled button doesn't open the order. */
.moves { --gap: 0.1rem; position: relative; justify-content: space-between; padding-top: 0.5rem; border-top: 1px solid var(--border) }
.moves button { padding-inline: 0.4rem }

@media print {
  .moves { display: none }
}
