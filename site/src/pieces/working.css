/* It stays in sight however long the screen is. */
.working {
  position: sticky;
  bottom: 1rem;
  width: fit-content;
  align-items: center;
  margin-inline: auto;
  background: var(--primary);
  color: var(--primary-foreground);
}

@media (max-width: 720px) {
  .working { bottom: 9rem }
}
