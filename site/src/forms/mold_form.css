.life-fields { display: grid; grid-template-columns: 1fr 1fr; align-items: start; gap: 0.75rem }
.life-fields input { width: 100%; min-width: 0 }

.cavities { display: grid; grid-template-columns: repeat(auto-fill, minmax(14rem, 1fr)); gap: 0.3rem; margin: 0; padding: 0; outline: none }
.cavities li { display: flex; align-items: center; gap: 0.35rem; margin: 0; padding: 0.15rem 0.2rem 0.15rem 0.5rem; border-radius: var(--radius); background: var(--muted) }
.name { flex: 1; overflow: hidden; text-overflow: ellipsis; white-space: nowrap }
