.part { display: flex; align-items: center; gap: 0.5rem; overflow-wrap: anywhere }
.shelves { display: flex; flex-wrap: wrap; gap: 0.3rem }
