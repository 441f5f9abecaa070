.order-card { position: relative; display: grid; grid-template-rows: 1fr auto; gap: 0.9rem }
.order-card:hover { border-color: var(--primary) }

/* The name's link covers the whole card. */
.order-card h2 a { color: inherit; text-decoration: none }
.order-card h2 a::after { content: ""; position: absolute; inset: 0 }

.stage { --toy-size: 7.5rem; display: flex; flex-wrap: wrap; justify-content: center; gap: 0.5rem 1rem; margin: 0 }
.stage li { display: grid; justify-items: center; gap: 0.25rem; margin: 0; text-align: center; overflow-wrap: anywhere }
.badge { flex: none }
