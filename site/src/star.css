.star { display: flex; gap: 0.3em; align-items: center; color: var(--muted-foreground); white-space: nowrap }
.star :global(svg) { width: 1.1em; height: 1.1em }

.to_win, .won { color: var(--foreground) }
.to_win :global(svg), .won :global(svg) { color: var(--lamp-edge) }
.won { font-weight: 700 }
.won :global(svg) { fill: #f5c531 }
