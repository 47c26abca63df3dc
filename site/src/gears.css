.ring {
  fill: color-mix(in srgb, var(--plastic) 13%, transparent);
  stroke: color-mix(in srgb, var(--plastic) 60%, transparent);
  stroke-width: 1;
}

/* The dashes lie on a band of bare paper, and keep their size however far the view draws back. */
.backing,
.tightest {
  fill: none;
  vector-effect: non-scaling-stroke;
}

.backing {
  stroke: var(--paper);
  stroke-width: 7px;
}

.tightest {
  stroke: var(--plastic);
  stroke-width: 2.5px;
  stroke-dasharray: 7px 5px;
}

.wheel-body,
.arm {
  fill: color-mix(in srgb, var(--plastic) 28%, color-mix(in srgb, var(--paper) 55%, transparent));
  stroke: var(--plastic);
  stroke-width: 1.4;
}

.hole {
  fill: var(--paper);
  stroke: var(--plastic);
  stroke-width: 0.7;
}

.pen {
  stroke: var(--paper);
  stroke-width: 2;
}
