.choices { display: grid; grid-template-columns: repeat(auto-fit, minmax(11rem, 1fr)); gap: 0.5rem }

.sample {
  max-width: none;
  margin-block: -0.75rem 0;
  color: var(--muted-foreground);
  font-size: 0.85rem;
}

@media print { .sample { display: none } }
