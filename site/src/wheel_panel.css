.suggestions {
  display: grid;
  grid-template-columns: repeat(3, minmax(0, 1fr));
  gap: 8px;
}

.suggestion {
  display: grid;
  align-content: start;
  grid-template-columns: minmax(0, 1fr);
  gap: 0;
  padding: 0 0 6px;
  overflow: hidden;
  border: 1px solid var(--border);
  border-radius: 9px;
  text-align: center;
  line-height: 1.3;
}

.suggestion[aria-pressed="true"] {
  border-color: var(--primary);
  box-shadow: 0 0 0 2px var(--primary);
}

.swatch,
.swatch svg {
  display: block;
  width: 100%;
  height: 72px;
}

.swatch {
  margin-bottom: 5px;
}

small {
  color: var(--muted-foreground);
}
