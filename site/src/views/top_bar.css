header {
  display: flex;
  flex-wrap: wrap;
  align-items: center;
  gap: 0.5rem 1rem;
  padding-block: 1rem;
}

hgroup { flex: 1 1 20rem }
h1 { font-size: 1.35rem; letter-spacing: -0.015em }
p { margin: 0; color: var(--muted-foreground); font-size: 0.9rem }

.month {
  display: flex;
  align-items: center;
  border: 1px solid var(--border);
  border-radius: var(--radius);
  background: var(--card);
}

.month strong { min-width: 8rem; text-align: center }
/* The arrows stay under the pointer as the names change. */
.month .several { min-width: 11.5rem }
.open { display: flex; align-items: center; gap: 0.5rem; margin: 0; font-size: 0.85rem; white-space: nowrap }
.open select { width: auto }
.tools { display: flex; margin-left: auto }

/* Undo and the month stay in reach from the bottom of the page. */
@media screen and (width >= 66rem) {
  header { position: sticky; top: 0; z-index: 5; height: var(--bar-height); padding: 0; background: var(--paper) }
}
