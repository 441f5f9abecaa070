.ledger { min-width: 0; padding-block: 0.5rem 1rem }
.part-cell { display: flex; flex-wrap: wrap; align-items: center; gap: 0 0.5rem }

.equation {
  max-width: none;
  margin: 0.75rem 0 0;
  padding: 0.7rem 1rem;
  border-radius: var(--radius);
  background: var(--muted);
  color: var(--muted-foreground);
  text-align: center;
  word-spacing: 0.5rem;
}

.term { white-space: nowrap; word-spacing: 0 }
.term strong { color: var(--foreground); font-size: 1.15rem }

.share { display: flex; height: 0.6rem; overflow: hidden; border-radius: 1rem }
.share-used { background: var(--primary) }
.share-surplus { background: repeating-linear-gradient(135deg, var(--warning-mark) 0 3px, var(--spotlight) 3px 5px) }
