.picker :global(input) { width: 100% }
.choice { --picture-size: 1.4rem; display: flex; align-items: center; gap: 0.5rem }
