.share { display: flex; height: 0.6rem; overflow: hidden; border-radius: 1rem }
.share-used { background: var(--primary) }
.share-surplus { background: repeating-linear-gradient(135deg, var(--warning-mark) 0 3px, var(--spotlight) 3px 5px) }
