.uncounted { display: block; font-size: 0.8rem; font-weight: 400; white-space: normal }

.verdicts { margin-top: 0.8rem; transition: opacity 0.15s; --background: var(--card) }
[aria-busy="true"] .verdicts { opacity: 0.5 }
