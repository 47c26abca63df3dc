.saving {
  width: clamp(min(30rem, 100vw - 1.5rem), min(100dvh - 11rem, 100vw - 1.5rem), 60rem);
  max-width: none;
}

/* An upright page is narrowed, so that it's no taller than a square. */
.mount {
  width: calc(100% * min(1, var(--proportions)));
  margin-inline: auto;
}

.print {
  overflow: hidden;
  border-radius: 10px;
}

.unset {
  margin: 8px 0 0;
  text-align: center;
}

.unset:empty {
  display: none;
}

.bare {
  align-self: center;
  margin-inline-end: auto;
}
