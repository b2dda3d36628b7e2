nav { display: grid; grid-template-columns: 1fr 1fr; gap: 0.5rem }

.lessons .next { border-color: var(--primary); background: var(--primary); color: var(--primary-foreground) }
.lessons .done { background: #3c8a45; color: white }

.words { display: grid }
.words small { color: var(--muted-foreground) }

.books :global(a) { gap: 0.4rem }
