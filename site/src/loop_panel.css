.shapes {
  display: grid;
  grid-template-columns: repeat(6, 1fr);
  gap: 5px;
}

.shapes button {
  min-width: 0;
  height: auto;
  padding: 5px;
}

.shapes svg {
  width: 100%;
  max-width: 34px;
  height: auto;
  fill: none;
  stroke: currentColor;
  stroke-width: 44;
  stroke-linejoin: round;
}
