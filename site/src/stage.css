.stage {
  position: relative;
  aspect-ratio: 1;
  overflow: hidden;
  cursor: crosshair;
  touch-action: none;
  user-select: none;
  border-radius: 14px;
  box-shadow: 0 1px 2px #0003, 0 12px 32px -12px #0006;
}

.midnight {
  --paper: #12172b;
  --plastic: #c9d6ff;
}

.cream {
  --paper: #fbf6ea;
  --plastic: #4a5578;
}

svg {
  position: absolute;
  inset: 0;
  width: 100%;
  height: 100%;
  pointer-events: none;
  transition: opacity 200ms;
  will-change: opacity;
}

/* The table is tinted round the page, so that the page alone has the paper's color. */
.guides {
  background: color-mix(in srgb, var(--plastic) 14%, transparent);
}

/* A page's lace has round corners, as it does when it's saved. */
.on-page {
  stroke-linejoin: round;
}

.guides rect {
  vector-effect: non-scaling-stroke;
}

.page-edge {
  fill: var(--paper);
  stroke: color-mix(in srgb, var(--plastic) 70%, transparent);
}

.page-margin {
  fill: none;
  stroke: color-mix(in srgb, var(--plastic) 55%, transparent);
  stroke-dasharray: 2 3;
}

.preview {
  stroke-opacity: 0.36;
  stroke-width: 1;
}

.drawing .ink,
.drawing .lettering,
.drawing .wet {
  opacity: 0.3;
}

.drawing .gears {
  opacity: 0;
}

.stroke {
  fill: none;
  stroke: var(--plastic);
  stroke-width: 4;
  stroke-linecap: round;
  stroke-linejoin: round;
}

.gap {
  stroke-dasharray: 0 12;
  opacity: 0.6;
}

.paused :global(.wheel) {
  cursor: grab;
  pointer-events: visiblePainted;
}

.tip {
  position: absolute;
  inset: auto 0 14px;
  width: fit-content;
  margin: 0 auto;
  padding: 6px 14px;
  border-radius: 99px;
  background: var(--plastic);
  color: var(--paper);
  font-weight: 600;
  pointer-events: none;
}

@media (width < 720px) {
  .tip {
    bottom: 6px;
    padding: 3px 10px;
    font-size: 0.75rem;
  }
}

/* A tall phone keeps the paper in sight while its controls scroll beneath it. */
@media (width < 720px) and (height >= 700px) {
  .stage {
    position: sticky;
    top: 0;
    z-index: 2;
  }
}
