.toy-cards { grid-template-columns: repeat(auto-fill, minmax(min(100%, 15rem), 1fr)) }
.toy-card { display: grid; align-content: start; gap: 0.75rem }
.stage { --toy-size: 10rem }

.recipe { display: grid; gap: 0.3rem; margin: 0; padding: 0 }
.recipe li { display: flex; align-items: center; justify-content: space-between; gap: 0.5rem; margin: 0 }
.recipe strong { white-space: nowrap }
