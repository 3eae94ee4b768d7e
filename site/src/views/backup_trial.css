section { outline: none }

.sliders, .outcomes {
  display: grid;
  grid-template-columns: repeat(auto-fit, minmax(15rem, 1fr));
  gap: 0.6rem 1rem;
  margin-top: 0.9rem;
}

.sliders label { gap: 0.2rem; margin: 0; font-weight: 400 }
.sliders input { width: 100%; margin: 0 }

.outcome { padding: 0.7rem 0.9rem; border-radius: var(--radius); background: var(--muted) }
h3 { margin: 0 0 0.3rem; font-size: 0.95rem }
dl { display: grid; grid-template-columns: auto 1fr; gap: 0.1rem 1rem; margin: 0; font-size: 0.9rem }
dt { margin: 0; color: var(--muted-foreground); font-weight: 400 }
dd { margin: 0; text-align: right; overflow-wrap: anywhere }

.decision { display: flex; flex-wrap: wrap; align-items: center; gap: 0.5rem; margin-top: 0.8rem }
.decision p { flex: 1 1 18rem; min-height: 2lh; align-content: center; margin: 0; font-weight: 550 }
