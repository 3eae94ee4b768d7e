@import "stet/look";

@palette { color: #0b7a5c }

:root {
  --font-size: 15px;
  --card-radius: 14px;
  --card-padding: clamp(0.9rem, 2.5vw, 1.4rem);
  --paper: light-dark(#f4f5f1, #0d1210);
  --bar-height: 5rem;
  --ink: light-dark(#14211c, #eef5f1);
  --daily: light-dark(#5f97bd, #4b85ad);
  --backup: light-dark(#f0a62b, #e0a03a);
  --spikes: light-dark(#d6336c, #f0608f);
  --above: light-dark(#b0431f, #f08a5d);
  --commitment: light-dark(#0b7a5c, #4fd6a8);
  --thrown-away: light-dark(#bfead566, #2a6b5055);
}

body {
  background: var(--paper);
  font-variant-numeric: tabular-nums;
}

.page {
  max-width: 88rem;
  margin-inline: auto;
  padding: 0 clamp(0.6rem, 2vw, 1.5rem) 3rem;
}

.panel {
  padding: var(--card-padding);
  border: 1px solid var(--border);
  border-radius: var(--card-radius);
  background: var(--card);

  /* A chart's label can't wrap, and a huge number in one mustn't widen the page. */
  overflow-x: clip;
}

.panel > header {
  display: flex;
  flex-wrap: wrap;
  align-items: start;
  gap: 0.5rem 1rem;
}

.panel hgroup { flex: 1 1 18rem }
.panel h2 { font-size: 1.1rem }
.panel hgroup p { margin: 0.1rem 0 0; color: var(--muted-foreground); font-size: 0.875rem }

.note { margin: 0.6rem 0 0; font-size: 0.85rem }
.note:not(.warning) { color: var(--muted-foreground) }

.fields {
  display: grid;
  grid-template-columns: repeat(2, minmax(0, 1fr));
  gap: 0.55rem 0.7rem;
  margin-top: 0.6rem;
}

.fields label { gap: 0.15rem; margin: 0; font-size: 0.85rem }
.fields input { min-width: 0; width: 100% }

/* Each kind of traffic and each line looks the same in the charts and in their legends. */
.daily { --swatch: var(--daily) }
.backup { --swatch: var(--backup) }
.spikes { --swatch: var(--spikes) }
.free { --swatch: var(--thrown-away) }
.billed { --line: 2px solid var(--ink) }
.commitment { --line: 2px dashed var(--commitment) }

.legend {
  display: flex;
  flex-wrap: wrap;
  gap: 0.15rem 1.1rem;
  margin: 0.5rem 0 0;
  padding: 0;
  color: var(--muted-foreground);
  font-size: 0.8rem;
  list-style: none;
  overflow-wrap: anywhere;
}

.legend li, .keyed { display: flex; align-items: center; gap: 0.45rem; margin: 0 }

.legend li::before, .keyed::before {
  content: "";
  flex: none;
  width: 0.75rem;
  height: 0.75rem;
  border-radius: 3px;
  background: var(--swatch);
}

.legend .caption::before { display: none }
.legend .free::before { outline: 1px solid var(--border) }
.legend .line::before { width: 1.2rem; height: 0; border-top: var(--line); border-radius: 0 }

.panel > header + .data-table { margin-top: 0.8rem; --background: var(--card) }
