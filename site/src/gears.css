.ring {
  fill: color-mix(in srgb, var(--plastic) 13%, transparent);
  stroke: color-mix(in srgb, var(--plastic) 60%, transparent);
  stroke-width: 1;
}

.tightest {
  fill: none;
  stroke: color-mix(in srgb, var(--plastic) 55%, transparent);
  stroke-width: 1.2;
  stroke-dasharray: 5 7;
}

.wheel-body,
.arm {
  fill: color-mix(in srgb, var(--plastic) 28%, color-mix(in srgb, var(--paper) 55%, transparent));
  stroke: var(--plastic);
  stroke-width: 1.4;
}

.hole {
  fill: var(--paper);
  stroke: var(--plastic);
  stroke-width: 0.7;
}

.pen {
  stroke: var(--paper);
  stroke-width: 2;
}
