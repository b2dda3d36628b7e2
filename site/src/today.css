.today { display: grid; grid-template-columns: minmax(12.5rem, 1fr) 1fr; gap: 0.5rem }

small { color: var(--muted-foreground) }

.state { display: grid }
.state small { display: flex; gap: 0.25rem; align-items: center }

.run { display: grid; align-content: center; padding-inline-start: 0.3rem; line-height: 1.25 }
