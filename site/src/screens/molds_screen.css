/* It keeps its line while it's empty, so the cavities don't move under the pointer. */
.queued { display: flex; flex-wrap: wrap; align-items: baseline; justify-content: space-between; gap: 0 1rem; min-height: 1lh; margin: 0; overflow-wrap: anywhere }
.queued small { font-weight: 600 }
