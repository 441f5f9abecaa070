.stock-fields { display: grid; grid-template-columns: repeat(auto-fill, minmax(6.5rem, 1fr)); gap: 0.6rem }
.stock-fields span { display: flex; align-items: center; gap: 0.35rem }
.stock-fields input { width: 100%; min-width: 0 }
