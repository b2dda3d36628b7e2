.carry-on { display: grid; grid-template-columns: repeat(auto-fill, minmax(14rem, 1fr)); gap: 0.5rem }

.state { display: grid }
.state small { color: var(--muted-foreground) }
