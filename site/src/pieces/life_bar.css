.life { display: grid; gap: 0.3rem }

.life-track {
  display: flex;
  height: 0.5rem;
  overflow: hidden;
  border-radius: 1rem;
  background: var(--accent);
}

.life-spent { background: var(--input) }
.life-planned { flex: none; min-width: 4px; background: var(--primary) }
.life-words { color: var(--muted-foreground) }

.overrun .life-planned, .overrun .life-spent:only-child { background: var(--destructive-fill) }
.life-words.past { color: var(--destructive); font-weight: 600 }
