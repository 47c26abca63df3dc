.inks {
  display: flex;
  justify-content: space-between;
  padding: 8px;
  border: 1px solid var(--border);
  border-radius: 99px;
}

.inks button {
  flex: none;
  width: 28px;
  min-width: 0;
  height: 28px;
  min-height: 0;
  padding: 3px;
  border: 2px solid transparent;
  border-radius: 50%;
  background: currentColor content-box;
}

.inks [aria-pressed="true"] {
  border-color: currentColor;
}

.paper {
  display: flex;
  align-items: center;
  justify-content: space-between;
}
