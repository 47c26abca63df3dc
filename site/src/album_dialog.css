.album {
  width: min(46rem, 100vw - 1.5rem);
  max-width: none;
}

ul {
  display: grid;
  grid-template-columns: repeat(auto-fill, minmax(8.5rem, 1fr));
  gap: 14px;
  margin-top: 12px;
  padding: 0;
  outline: none;
  list-style: none;
}

.cleared {
  margin-top: 16px;
  padding-top: 14px;
  border-top: 1px solid var(--border);
}

h3 {
  margin: 0 0 4px;
  font-family: var(--font-heading);
  font-size: 1.05rem;
}

/* Five fit on one row of a wide screen. */
.cleared ul {
  grid-template-columns: repeat(auto-fill, minmax(7rem, 1fr));
}

li {
  display: grid;
  grid-template-columns: 1fr auto;
  align-items: center;
  gap: 2px;
  margin: 0;
  color: var(--muted-foreground);
}

.tile {
  position: relative;
  grid-column: 1 / -1;
  aspect-ratio: 1;
  padding: 0;
  overflow: hidden;
  border: 1px solid var(--border);
  border-radius: 10px;
}

/* A page keeps its proportions within the square tile. */
img {
  position: absolute;
  inset: 0;
  max-width: 100%;
  max-height: 100%;
  margin: auto;
}
