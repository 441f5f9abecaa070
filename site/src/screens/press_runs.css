.runs { display: grid; align-content: start; gap: 0.75rem; outline: none }
.run-buttons { justify-content: space-between }

.run { display: flex; flex-wrap: wrap; gap: 0.9rem 1.25rem; padding: 0.9rem }
.run > :global(.plate) { flex: 1 1 20.5rem; margin: 0 }

.controls { display: grid; flex: 1 1 15rem; align-content: space-between; gap: 0.5rem; min-width: 0; margin: 0 }
.controls header { display: flex; align-items: center; justify-content: space-between; gap: 0.5rem }
.controls h2 { margin: 0 }

.fields { display: grid; grid-template-columns: 1fr 1.2fr; gap: 0.5rem }
.fields input { width: 100%; min-width: 0; font-weight: 700 }
input[type="range"] { width: 100% }
