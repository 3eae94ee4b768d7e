.sides { display: flex; flex-wrap: wrap; align-items: start; gap: 0.8rem 1.5rem; margin-top: 0.8rem }
.charts { flex: 3 1 22rem; min-width: 0; --plot-height: 7.5rem }
h3 { margin: 0.3rem 0 0; color: var(--muted-foreground); font-size: 0.8rem; font-weight: 400 }

.rows { flex: 2 1 20rem; min-width: 0; --background: var(--card) }
.rows :global(:is(td, th)) { height: auto; padding-block: 0.15rem; font-size: 0.875rem }
.rows :global(:is(td, th):first-child) { text-align: start }
.link { min-height: 0; font-size: inherit }
.link[aria-current="true"] { color: var(--ink); font-weight: 700; text-decoration: none }
.rows :global(tr):has([aria-current="true"]) { --row-background: var(--muted) }

@media screen {
  .rows > :global(.data-table) { max-height: 24.5rem }
}

.within, .month { --swatch: var(--daily) }
.above { --swatch: var(--above) }

.mark { background: color-mix(in srgb, var(--above) 14%, transparent); color: var(--above) }

.bars { display: flex; inset: 0 }

.month {
  display: flex;
  flex: 1 1 0;
  align-items: end;
  justify-content: center;
  min-width: 0;
  height: 100%;
  padding: 0;
  border-radius: 3px 3px 0 0;
  pointer-events: auto;
}

.month span { width: min(70%, 3rem); border-radius: 3px 3px 0 0; background: var(--swatch) }
.month:hover span, .month[aria-pressed="true"] span { outline: 2px solid var(--ink) }
