.plate {
  --bolt: radial-gradient(circle, #667080 0 2px, #f3f5f8 2.5px 4px, #7c8696 4.5px 5px, transparent 5.5px);
  --picture-size: 2.3rem;
  --outline: #2f3138;
  display: flex;
  flex-wrap: wrap;
  justify-content: center;
  align-content: center;
  row-gap: 0.75rem;
  padding: 0.9rem;
  border-radius: 0.75rem;
  background:
    var(--bolt) left 3px top 3px / 14px 14px no-repeat,
    var(--bolt) right 3px top 3px / 14px 14px no-repeat,
    var(--bolt) left 3px bottom 3px / 14px 14px no-repeat,
    var(--bolt) right 3px bottom 3px / 14px 14px no-repeat,
    linear-gradient(135deg, var(--steel-light), var(--steel-dark));
  box-shadow: inset 0 1px 0 #fff6, inset 0 -3px 0 #0002;
}

/* The runner is a stripe through the middle of each pair. */
.pair {
  display: grid;
  grid-template: 1fr 1fr / minmax(0, 1fr);
  width: min(4.5rem, 25%);
  row-gap: 1.25rem;
  padding-inline: 0.2rem;
  background: linear-gradient(var(--plastic), var(--plastic)) center / 100% 6px no-repeat;
}

.cavity {
  position: relative;
  display: grid;
  justify-items: center;
  align-content: center;
  gap: 0.15rem;
  width: 100%;
  height: 4.1rem;
  padding: 0.2rem;
  border-radius: 0.7rem;
  background: var(--steel-hollow);
  box-shadow: inset 0 2px 4px #0004;
  color: #343a45;
  cursor: pointer;
}

.cavity:hover { outline: 2px solid var(--primary) }

/* The gate joins a cavity to the runner. */
.cavity::after {
  content: "";
  position: absolute;
  top: 100%;
  left: calc(50% - 2px);
  width: 4px;
  height: 0.65rem;
  background: var(--plastic);
}

.cavity + .cavity::after { top: auto; bottom: 100% }

.cavity.plugged {
  --outline: #e8b657;
  background: repeating-linear-gradient(135deg, #3b3327 0 6px, #4d402a 6px 12px);
  box-shadow: 0 0 0 2px #d9a23c;
  color: #ffd98a;
}

.cavity.plugged::after { display: none }
.cavity.plugged :global(path) { fill: none; stroke-dasharray: 2 2.5 }

.cavity-number { position: absolute; top: 0.2rem; left: 0.3rem; font-size: 0.6rem; line-height: 1 }

.cavity-name {
  max-width: 100%;
  overflow: hidden;
  font-size: 0.6rem;
  line-height: 1.2;
  text-overflow: ellipsis;
  white-space: nowrap;
}
