.item-label { display: inline-flex; align-items: center; gap: 0.5rem; min-width: 0; overflow-wrap: anywhere }

.swatch {
  display: inline-block;
  flex: none;
  width: 0.9rem;
  height: 0.9rem;
  border-radius: 50%;
  box-shadow: inset 0 0 0 1px #8889;
}
