/* A wash over the readings that don't count, which fades them without hiding them. */
.thrown-away { top: 0; left: 0; background: var(--thrown-away) }

.cursor { inset-block: 0; border-left: 1px solid var(--ink) }
