.heading, li { display: flex; align-items: center; justify-content: space-between; gap: 0.5rem }
.heading { margin-block: -0.35rem }

ul { margin: 0.5rem 0 0; padding: 0; outline: none }
li { margin: 0; padding-block: 0.4rem; border-top: 1px solid var(--border) }
li:last-child { padding-bottom: 0 }
li div { display: grid; font-size: 0.9rem; line-height: 1.3; overflow-wrap: anywhere }
li small { font-size: 0.8rem }
li small:not(.warning) { color: var(--muted-foreground) }
strong { font-weight: 600 }
