.draggable { cursor: ew-resize }
.before { --line: 2px dotted var(--muted-foreground) }
.ghost-run { --swatch: color-mix(in srgb, var(--backup) 28%, transparent); fill: var(--swatch) }
.window { --swatch: color-mix(in srgb, var(--commitment) 16%, transparent) }
div.window { inset-block: 0; min-width: 1px; background: var(--swatch) }
