select {
  width: auto;
}

textarea {
  min-height: 3.6rem;
  resize: none;
  text-align: center;
}

.refused {
  color: var(--foreground);
  font-weight: 600;
}

#words-outcome {
  min-height: 1lh;
  margin: 0;
}
