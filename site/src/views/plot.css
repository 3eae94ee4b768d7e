.plot {
  display: grid;
  grid-template: var(--plot-height, 11.5rem) 1.4rem / 3.1rem minmax(0, 1fr);
  margin: 1rem 0.4rem 0 0;
  color: var(--muted-foreground);
  font-size: 0.75rem;
}

.up, .across, .field { position: relative }
.across { grid-column: 2 }
.up span, .across span { position: absolute; white-space: nowrap }
.up span { right: 0.5rem; translate: 0 50% }
.across span { top: 0.3rem; translate: -50% 0 }

.field { touch-action: pan-y; user-select: none }
.field > :global(*) { position: absolute; pointer-events: none }
.field > :global(svg) { inset: 0; width: 100%; height: 100% }
.grid-line, .level { inset-inline: 0; border-top: 1px solid var(--border) }

.daily { fill: var(--daily) }
.backup { fill: var(--backup) }
.spikes { fill: var(--spikes) }

.level { translate: 0 50%; border-top: var(--line) }

.marker {
  width: 13px;
  height: 13px;
  translate: -50% 50%;
  border: 3px solid var(--ink);
  border-radius: 50%;
  background: var(--card);
}

.marker span {
  position: absolute;
  bottom: 9px;
  left: 9px;
  padding: 0.1rem 0.5rem;
  border-radius: 6px;
  background: var(--ink);
  color: var(--card);
  font-weight: 600;
  white-space: nowrap;
}

.marker.flipped span { left: auto; right: 9px }
.marker.below span { bottom: auto; top: 9px }
