.stage {
  position: relative;
  aspect-ratio: 1;
  overflow: hidden;
  border-radius: 14px;
  box-shadow: 0 1px 2px #0003, 0 12px 32px -12px #0006;
}

.midnight {
  --paper: #12172b;
  --plastic: #c9d6ff;
}

.cream {
  --paper: #fbf6ea;
  --plastic: #4a5578;
}

svg {
  position: absolute;
  inset: 0;
  width: 100%;
  height: 100%;
}

.preview {
  stroke-opacity: 0.3;
  stroke-width: 1;
}
