@import "stet/look";

@palette { color: #0f7b84; gray: warm }

:root {
  --radius: 0.7rem;
  --font-heading: ui-rounded, "Nunito", "Arial Rounded MT Bold", var(--font-sans);
  --paper: #faf5ea;
  --spotlight: #fdf0cf;
  --steel-light: #dde2e9;
  --steel-dark: #b9c1cd;
  --steel-hollow: #f1f3f7;

  /* The line around each part and toy. */
  --outline: #33302e;
}

@media screen and (prefers-color-scheme: dark) {
  :root {
    --paper: #141210;
    --spotlight: #5a4f3c;
    --steel-light: #59616e;
    --steel-dark: #414853;
    --steel-hollow: #c5ccd6;
    --outline: #857f77;
  }
}

body { background: var(--paper) }
h1 { font-weight: 800; letter-spacing: -0.02em }
.flow > section { padding-top: 0; border-top: 0 }
.flow > section > h2 { font-size: 1.25rem }
.alert { max-width: none }

.brand { font-family: var(--font-heading); font-weight: 800; line-height: 1.1 }
.tools { --gap: 0.15rem; flex-wrap: nowrap }

.cards {
  display: grid;
  grid-template-columns: repeat(auto-fill, minmax(min(100%, 21rem), 1fr));
  gap: 1rem;
}

.card { box-shadow: 0 2px 0 var(--border) }
.card > header { display: flex; align-items: start; justify-content: space-between; gap: 0.5rem; margin: 0 }
.card hgroup p { margin: 0; color: var(--muted-foreground) }
.card h2, .card h3 { font-size: 1.05rem; overflow-wrap: anywhere }

.mold-card { display: grid; grid-template-rows: auto 1fr auto; gap: 0.75rem }

/* A patch of warm light for a toy to stand in. */
.stage {
  display: grid;
  place-items: center;
  padding: 1rem;
  border-radius: var(--radius);
  background: var(--spotlight);
  --outline: #24211f;
}

.color-chip {
  display: inline-flex;
  align-items: center;
  gap: 0.4rem;
  width: auto;
  padding: 0.15rem 0.6rem 0.15rem 0.4rem;
  border-radius: 1rem;
  background: var(--secondary);
}

.form-dialog { width: min(36rem, 100vw - 1.5rem); max-width: none }
.form-dialog form { max-width: none }
.form-dialog .remove { margin-inline-end: auto; color: var(--destructive) }

.picture-choices { --picture-size: 2rem; --toy-size: 4.2rem; display: flex; flex-wrap: wrap; gap: 0.25rem }
.picture-choices button { display: grid; width: auto; padding: 0.35rem; border-radius: var(--radius) }
.picture-choices button:hover { background: var(--muted) }
.picture-choices button[aria-pressed="true"] { background: var(--selected); box-shadow: inset 0 0 0 2px var(--primary) }

@media print {
  .tools, main > header button { display: none }
  .card { break-inside: avoid; print-color-adjust: exact }
}
