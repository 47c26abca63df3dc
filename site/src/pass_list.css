.pass-row {
  display: flex;
  flex: 1;
  align-items: center;
  min-width: 0;
}

.dot {
  flex: none;
  width: 14px;
  height: 14px;
  margin-inline-end: 8px;
  border-radius: 50%;
  box-shadow: 0 0 0 1px #0003;
}

.about {
  display: flex;
  flex: 1;
  flex-direction: column;
  align-items: start;
  min-width: 0;
  line-height: 1.25;
}

select {
  width: 5.2rem;
  height: 1.5rem;
  min-height: 0;
  padding-block: 0;
  padding-inline: 0 1rem;
  border: 0;
  background-color: transparent;
  box-shadow: none;
  font-weight: 600;
}

small {
  color: var(--muted-foreground);
  font-size: 0.75rem;
  white-space: nowrap;
}

.faded .dot,
.faded .about {
  opacity: 0.5;
}
