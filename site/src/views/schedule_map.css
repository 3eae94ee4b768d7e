.heading {
  display: flex;
  flex-wrap: wrap;
  align-items: center;
  gap: 0.5rem 1rem;
  margin-top: 0.9rem;
  padding-top: 0.9rem;
  border-top: 1px solid var(--border);
}

h3 { margin: 0; font-size: 0.95rem }
.badge { margin: 0 }

.map {
  container-type: inline-size;
  display: grid;
  grid-template-columns: 4.6rem repeat(24, minmax(0, 1fr));
  gap: 1px;
  margin-top: 0.7rem;
  color: var(--muted-foreground);
  font-size: 0.72rem;
  transition: opacity 0.15s;
}

.map[aria-busy="true"] { opacity: 0.5; pointer-events: none }
.speed { display: grid; align-content: center; line-height: 1.15; white-space: nowrap }
.speed strong { color: var(--foreground); font-weight: 600 }
.hour { grid-column: span 4; padding: 0.2rem 0 0 2px; border-left: 1px solid var(--border) }

.square {
  --tone: light-dark(#5fcf9f, #14734f);
  min-width: 0;
  min-height: 1.75rem;
  padding: 0;
  overflow: hidden;
  border-radius: 3px;
  background: color-mix(in oklab, var(--tone) var(--depth), var(--muted));
  color: var(--foreground);
  font-size: inherit;
  text-align: center;
}

.outside { min-height: 1.75rem; border: 1px dashed var(--border); border-radius: 3px }
.square.dearer { --tone: light-dark(#f58f7c, #a3392a) }
.square:hover { outline: 1px solid var(--ink); z-index: 1 }
.square[aria-pressed="true"] { outline: 2px solid var(--ink); z-index: 1; font-weight: 700 }

@container (width < 44rem) {
  .square span { display: none }
}
