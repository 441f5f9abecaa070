.color-select { position: relative; display: grid; align-items: center; min-width: 7rem }
.color-select :global(.swatch) { position: absolute; left: 0.6rem; pointer-events: none }
select { width: 100%; margin: 0; padding-left: 1.9rem }
