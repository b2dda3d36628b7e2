/* First comes what any window gets, then a narrow one, and then a phone. The row of tools has its
   own sheet, and this one only places it. */
.play { --around-stage: 11.5rem; padding-block: 0.6rem 1.5rem }

header { grid-column: 1 / -1; display: flex; gap: 0.75rem; align-items: center }
.heading { flex: 1; display: flex; flex-wrap: wrap; gap: 0 1.25rem; align-items: center; min-width: 0 }
h1 { font-size: 1.5rem; line-height: 1.2 }
.tally { margin-inline-start: auto; color: var(--muted-foreground); white-space: nowrap }
.tally.solved { color: var(--primary-text); font-weight: 700 }

.scene { position: sticky; top: 0.5rem }
.side { container-type: inline-size }
.advice { padding: 0.7rem 0.9rem; border-radius: var(--radius); background: var(--lamp); font-size: 1rem }

/* Where it's narrow, the star goes under the title, and the header is no taller for it. */
@media (max-width: 820px) {
  .heading { display: grid; grid-template-columns: 1fr auto; column-gap: 0.25rem }
  .heading:has(.prize) h1 { font-size: 1.05rem }
  .prize { grid-column: 1 / -1; font-size: 0.8rem; line-height: 1.2 }
}

/* On a phone the garden stays in view, and the diary scrolls beneath it, under its tools. */
@media (max-width: 820px) and (orientation: portrait) {
  .play { --room-for-tools: 2.5rem; grid-template-rows: auto auto minmax(11rem, 1fr); gap: 0.35rem; height: 100dvh; padding-block: 0.25rem 0 }

  header { gap: 0.25rem }
  header a { padding-inline: 0.4rem }
  h1 { font-size: 1.1rem }
  .tally { font-size: 0.8rem }

  .scene { position: static; gap: 0.35rem }
  .scene :global(.stage), .scene :global(.picture) { justify-self: center; width: min(100%, 42dvh) }

  .side { align-content: start; gap: 0.4rem; max-height: 100%; padding-block-end: 0.5rem; overflow-y: auto; scroll-padding-block-start: var(--room-for-tools) }
  .advice { padding: 0.5rem 0.7rem; font-size: 0.85rem }
  .side > :global(.tools) { position: sticky; top: 0; z-index: 2; gap: 0; padding-block-end: 2px; background: var(--paper) }

  /* A finger's buttons are taller, so the caption keeps to one line, to leave a row above a hint. */
  @media (pointer: coarse) {
    .play { --room-for-tools: 3rem }
    .scene :global(.caption b) { font-size: min(1.05rem, 4.7cqw) }
  }
}
