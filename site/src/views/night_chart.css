/* pressing.stet also goes by this class. */
.draggable { cursor: ew-resize }
.before { --line: 2px dotted var(--muted-foreground) }
.ghost-run { --swatch: color-mix(in srgb, var(--backup) 28%, transparent); fill: var(--swatch) }
.window { --swatch: color-mix(in srgb, var(--commitment) 12%, transparent) }

/* This is drawn over the traffic, since a backup that fills the window would hide it. */
div.window { inset-block: 0; background: var(--swatch) }
div.window, li.window::before { outline: 1px solid var(--commitment); outline-offset: -1px }
