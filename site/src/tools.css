.tools { display: flex; gap: 0.25rem; align-items: center }

/* A finger has larger buttons. */
@media (pointer: coarse) {
  .tools :global(button) { flex: none; min-width: 2.75rem }
}

/* Where the row is short of room, it closes up, and a finger's Pick and Cross out lose their icons. */
@container (max-width: 27rem) {
  .tools { gap: 0 }

  @media (pointer: coarse) {
    .segmented button { padding-inline: 0.45rem }
    .segmented :global(svg) { display: none }
  }
}
