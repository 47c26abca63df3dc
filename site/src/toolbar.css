.lift[aria-pressed="true"] {
  background: var(--primary);
  color: var(--primary-foreground);
}

/* A phone has no room for it among the others. */
@media (width < 720px) {
  .lift {
    flex-basis: 100%;
    order: 1;
  }
}
