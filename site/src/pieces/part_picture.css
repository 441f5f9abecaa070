.part-picture {
  flex: none;
  width: var(--picture-size, 1.75rem);
  height: var(--picture-size, 1.75rem);
  overflow: visible;
  fill-rule: evenodd;
  stroke: var(--outline);
  stroke-width: 1.3;
  stroke-linecap: round;
  stroke-linejoin: round;
}
