.saving {
  width: clamp(min(30rem, 100vw - 1.5rem), min(100dvh - 11rem, 100vw - 1.5rem), 60rem);
  max-width: none;
}

.print {
  overflow: hidden;
  border-radius: 10px;
}
