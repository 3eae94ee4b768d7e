.draggable { cursor: ew-resize }
.before { --line: 2px dotted var(--muted-foreground) }

.outline {
  fill: none;
  stroke: var(--muted-foreground);
  stroke-width: 1.25;
  stroke-dasharray: 2 2;
  vector-effect: non-scaling-stroke;
}
