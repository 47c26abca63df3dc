.saving {
  width: clamp(min(39rem, 100vw - 1.5rem), min(100dvh - 11rem, 100vw - 1.5rem), 60rem);
  max-width: none;
}

/* The picture is narrowed until it leaves the window room for the buttons. */
.mount {
  --rest: 14.25rem;

  width: min(100%, var(--proportions) * max(16rem, 100dvh - var(--rest)));
  margin-inline: auto;
}

.mount:has(+ .unset:not(:empty)) {
  --rest: 16.5rem;
}

.print {
  overflow: hidden;
  border-radius: 10px;
}

.unset {
  margin: 8px 0 0;
  text-align: center;
}

.unset:empty {
  display: none;
}

.bare {
  align-self: center;
  margin-inline-end: auto;
}
