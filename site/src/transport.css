.transport {
  display: flex;
  flex-wrap: wrap;
  align-items: center;
  gap: 10px;
}

.go {
  width: 7.5rem;
  height: 2.75rem;
  font-size: 1rem;
}

.progress {
  display: flex;
  flex: 1 1 9rem;
  flex-direction: column;
  margin: 0 4px;
  font-variant-numeric: tabular-nums;
  line-height: 1.3;
}

small {
  color: var(--muted-foreground);
}

progress {
  width: 100%;
  height: 4px;
  margin-top: 4px;
}

@media (width < 720px) {
  .segmented,
  .segmented button {
    flex: 1 1 auto;
  }
}
