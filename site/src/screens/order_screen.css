.back { display: inline-flex; align-items: center; gap: 0.3rem; margin-bottom: 0.4rem; text-decoration: none }
h1 { overflow-wrap: anywhere }
h1 :global(.badge) { font-family: var(--font-sans); letter-spacing: 0; vertical-align: middle }

.turn { flex-wrap: wrap; align-items: center; justify-content: space-between; overflow-wrap: anywhere }
.turn > :first-child { margin-inline-end: auto }
.shortfall { font-weight: 600 }

.overview { display: flex; flex-wrap: wrap; align-items: center; gap: 1.25rem 2rem }

.stage { --toy-size: 6.5rem; display: flex; flex: 1 1 24rem; flex-wrap: wrap; justify-content: center; gap: 0.75rem 1.5rem; margin: 0 }
.stage li { display: flex; align-items: center; gap: 0.5rem; margin: 0 }
.stage label { max-width: 9rem; overflow-wrap: anywhere }
.stage input { width: 7rem; background: var(--card); font-size: 1.1rem; font-weight: 700 }

.totals { display: flex; flex: 1 1 22rem; flex-wrap: wrap; justify-content: space-between; gap: 1rem; margin: 0 }
.totals dt, .totals dd { margin: 0; color: var(--muted-foreground) }
.totals dt + dd { color: var(--foreground); font: 800 2rem / 1.25 var(--font-heading) }

.press-count { color: var(--primary-text); font-size: 1.05rem; white-space: nowrap }
.plate-area { display: grid; grid-template-rows: auto 1fr; gap: 0.6rem }
.run-colors { --gap: 0.35rem }
.color-chip[aria-pressed="true"] { box-shadow: inset 0 0 0 1.5px var(--primary) }

@media (max-width: 480px) {
  .totals { gap: 0.5rem }
  .totals > div { flex: 1 1 min-content; font-size: 0.8rem }
  .totals dt + dd { font-size: 1.5rem }
}
