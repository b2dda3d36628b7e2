.play { --around-stage: 11.5rem; padding-block: 0.6rem 1.5rem }

header { grid-column: 1 / -1; display: flex; gap: 0.75rem; align-items: center }
h1 { font-size: 1.5rem; line-height: 1.2 }
.tally { margin-inline-start: auto; color: var(--muted-foreground); white-space: nowrap }
.tally.solved { color: var(--primary-text); font-weight: 700 }

.tools { display: flex; gap: 0.25rem; align-items: center }

.advice { padding: 0.7rem 0.9rem; border-radius: var(--radius); background: var(--lamp); font-size: 1rem }
