.sizes {
  display: flex;
  width: 100%;
}

.sizes button {
  flex: 1 1 auto;
  padding-inline: 4px;
}

.reading {
  flex-basis: 3.1rem;
  white-space: nowrap;
}
