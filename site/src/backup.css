.choices { display: grid; grid-template-columns: repeat(auto-fit, minmax(11rem, 1fr)); gap: 0.5rem }

.unreadable { display: flex; flex-wrap: wrap; align-items: center; gap: 0.5rem 1rem }
.unreadable p { flex: 1 1 18rem; max-width: none; margin: 0 }
.unreadable + .sample { margin-top: 0.75rem }

.sample {
  width: fit-content;
  max-width: none;
  margin-block: -0.75rem 0.9rem;
  padding: 0.3rem 0.8rem;
  border: 1px dashed var(--input);
  border-radius: 1rem;
  color: var(--muted-foreground);
  font-size: 0.85rem;
}

@media print { .sample { display: none } }
