.shapes {
  display: grid;
  grid-template-columns: repeat(8, 1fr);
  gap: 3px;
}

.shapes button {
  min-width: 0;
  height: auto;
  padding: 7px 4px;
}

.shapes svg {
  width: 100%;
  max-width: 34px;
  height: auto;
  overflow: visible;
  fill: none;
  stroke: currentColor;
  stroke-width: 44;
  stroke-linejoin: round;
}
