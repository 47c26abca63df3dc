select {
  width: auto;
}

textarea {
  min-height: 3.6rem;
  resize: none;
  text-align: center;
}

.refused {
  color: var(--foreground);
  font-weight: 600;
}
