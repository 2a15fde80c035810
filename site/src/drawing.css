.drawing {
  flex: none;
  width: var(--drawing-size, 3rem);
  height: var(--drawing-size, 3rem);
  stroke: var(--outline);
  stroke-width: 1.5;
  stroke-linejoin: round;
}
.glass { fill: var(--clear-plastic) }
.contents { stroke: none; opacity: 0.35 }
