.ledger { min-width: 0; padding-block: 0.5rem 1rem }
.part-cell { display: flex; flex-wrap: wrap; align-items: center; gap: 0 0.5rem }

.equation {
  max-width: none;
  margin: 0.75rem 0 0;
  padding: 0.7rem 1rem;
  border-radius: var(--radius);
  background: var(--muted);
  color: var(--muted-foreground);
  text-align: center;
  word-spacing: 0.5rem;
}

.term { white-space: nowrap; word-spacing: 0 }
.term strong { color: var(--foreground); font-size: 1.15rem }

/* On a phone each row is a card, and its four figures fit side by side. */
@media (max-width: 640px) {
  .ledger :global(tbody tr) { display: grid; grid-template-columns: repeat(4, 1fr) }
  .ledger :global(tbody td) { display: block; grid-column: auto; width: auto; padding-inline: 0 }
  .ledger :global(tbody td::before) { position: static; display: block; float: none; width: auto; margin: 0 }
  .ledger :global(tbody td:first-child) { grid-column: 1 / -1 }
  .ledger :global(tbody td.wide-only), .ledger :global(tbody tr::before), .ledger :global(tbody tr::after) { display: none }
}
