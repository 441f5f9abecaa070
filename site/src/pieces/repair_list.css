.repairs { --picture-size: 2.5rem; padding-block: 0.25rem; outline: none }

.repairs li {
  display: grid;
  grid-template-columns: 1.5rem auto minmax(0, 1fr) minmax(0, 1fr) auto;
  align-items: center;
  gap: 0.5rem 1rem;
  margin: 0;
  padding-block: 0.9rem;
}

.repairs li + li { border-top: 1px solid var(--border) }
.repairs:not(:has(li)) { display: none }

.rank { color: var(--muted-foreground); font: 800 1.3rem var(--font-heading); text-align: center }
.what h3 { margin: 0 }
h3 .muted { font-size: 0.9rem; font-weight: 400; white-space: nowrap }

/* The note reads as plain text until it's pointed at. */
.what input { width: 100%; max-width: 20rem; min-height: 1.8rem; height: auto; margin: 0 0 0 -0.45rem; padding: 0.1rem 0.4rem }
.what input:not(:hover, :focus) { border-color: transparent; background: none; box-shadow: none }

.gain { display: grid; gap: 0.3rem }
.saving { min-width: 0.5rem; height: 0.5rem; border-radius: 1rem; background: var(--primary) }
.effects { display: flex; flex-wrap: wrap; gap: 0 1rem; overflow-wrap: anywhere }
.effects:empty { display: none }

.skeleton { height: 1.2rem }

.overhaul { display: flex; flex-wrap: wrap; align-items: center; gap: 0.75rem; background: var(--selected) }
.overhaul p { flex: 1 1 14rem; max-width: none; margin: 0 }

@media (max-width: 720px) {
  .repairs li { grid-template-columns: 1.5rem auto minmax(0, 1fr); column-gap: 0.6rem }
  .gain, .skeleton, .repairs button { grid-column: 3 }
  .repairs button { justify-self: start }
}
