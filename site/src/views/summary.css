.summary {
  border-radius: var(--card-radius);
  background: linear-gradient(120deg, #07372d, #0b5645);
  color: #f2fbf7;
  --soft: #a9d8c6;
}

.advice {
  display: flex;
  flex-wrap: wrap;
  align-items: end;
  justify-content: space-between;
  gap: 0.5rem 2rem;
  padding: 1.1rem var(--card-padding);
}

h2 { margin: 0; font-size: 1.45rem; color: inherit; overflow-wrap: anywhere }
p { margin: 0 }
.eyebrow { color: var(--soft); font-size: 0.85rem }
.sum { margin-inline-start: auto; text-align: end }
.total { overflow-wrap: anywhere; font-size: 2.3rem; font-weight: 700; line-height: 1; letter-spacing: -0.02em }

.figures {
  display: grid;
  grid-template-columns: repeat(auto-fit, minmax(8.5rem, 1fr));
  gap: 0.75rem 1.5rem;
  margin: 0;
  padding: 0.85rem var(--card-padding) 1rem;
  border-top: 1px solid #ffffff24;
}

dt, dd { margin: 0; color: var(--soft); font-size: 0.8rem; font-weight: 400 }
.figure { color: inherit; font-size: 1.15rem; font-weight: 650 }

.saving {
  display: flex;
  align-items: center;
  gap: 0.6rem;
  min-height: 3rem;
  padding: 0.5rem var(--card-padding);
  border-radius: 0 0 var(--card-radius) var(--card-radius);
  background: #00000033;
  font-size: 0.925rem;
}

.saving > :global(svg) { flex: none; width: 1.1rem; color: #ffc861 }
.saving p { flex: 1 }
.saving strong { color: #ffc861 }
.saving button { flex: none; background: #ffc861; color: #2b1d00 }
