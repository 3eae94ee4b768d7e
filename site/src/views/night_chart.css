.draggable { cursor: ew-resize }
.before { --line: 2px dotted var(--muted-foreground) }
.ghost-run { --swatch: color-mix(in srgb, var(--backup) 28%, transparent); fill: var(--swatch) }
