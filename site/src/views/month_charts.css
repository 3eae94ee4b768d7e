/* A wash over the readings that don't count, which fades them without hiding them. */
.thrown-away { top: 0; left: 0; background: var(--thrown-away) }
