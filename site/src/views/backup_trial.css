section { outline: none; scroll-margin-top: var(--bar-height) }

.bench { display: flex; flex-wrap: wrap; gap: 0 1.4rem }
.night { flex: 5 1 28rem; min-width: 0 }
.outcomes { flex: 1 1 18.5rem }

.sliders, .outcomes {
  display: grid;
  grid-template-columns: repeat(auto-fit, minmax(14rem, 1fr));
  gap: 0.6rem 1rem;
  margin-top: 0.9rem;
}

.sliders label { gap: 0.2rem; margin: 0; font-weight: 400 }
.sliders input { width: 100%; margin: 0 }

.outcome { padding: 0.7rem 0.9rem; border-radius: var(--radius); background: var(--muted) }
h3 { margin: 0 0 0.3rem; font-size: 0.95rem }
dl { display: grid; grid-template-columns: auto 1fr; gap: 0 0.75rem; margin: 0; font-size: 0.85rem }
dt { margin: 0; color: var(--muted-foreground); font: inherit }
dd { margin: 0; font: inherit; text-align: right; overflow-wrap: anywhere }

.alert { margin: 0.8rem 0 0 }

.decision { display: flex; flex-wrap: wrap; align-items: center; gap: 0.5rem; margin-top: 0.8rem }
.decision p { flex: 1 1 18rem; min-height: 2lh; align-content: center; margin: 0; font-weight: 550; overflow-wrap: anywhere }
