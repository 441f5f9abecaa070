.toys { --toy-size: 5rem; display: grid; grid-template-columns: repeat(auto-fill, minmax(7.5rem, 1fr)); align-items: start; gap: 0.75rem }
.toys label { justify-items: center; text-align: center; overflow-wrap: anywhere }
.toys input { width: 100%; min-width: 0; text-align: center }
