text {
  white-space: pre;
  text-rendering: geometricPrecision;
}
