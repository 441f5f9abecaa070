.choices { display: grid; grid-template-columns: repeat(auto-fit, minmax(11rem, 1fr)); gap: 0.5rem }

.sample {
  width: fit-content;
  max-width: none;
  margin-block: -0.75rem 0.9rem;
  padding: 0.3rem 0.8rem;
  border: 1px dashed var(--input);
  border-radius: 1rem;
  color: var(--muted-foreground);
  font-size: 0.85rem;
}

@media print { .sample { display: none } }
