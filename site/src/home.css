.home { --around-stage: 7rem; min-height: 100dvh; align-content: center }

header { display: grid; gap: 0.75rem }

h1 { font-size: clamp(1.9rem, 4vw, 2.8rem); line-height: 1.1 }
.side :global(h2) { margin-block-start: 0.6rem; font-size: 1.25rem }

.lead { font-size: 1.1rem }

.reading {
  display: grid;
  gap: 0.6rem;
  padding: 0.8rem 1rem;
  border-radius: var(--radius);
  background: var(--lamp);
}

.reading ol { display: grid; grid-template-columns: repeat(3, 1fr); gap: 0.5rem; margin: 0; padding: 0 }
.reading li { display: grid; gap: 0.15rem; margin: 0; align-content: start }
.reading span { display: flex; gap: 0.35rem; align-items: center; min-height: 1.6rem; font-size: 0.85rem; font-weight: 600 }

@media (min-width: 821px), (orientation: landscape) {
  .scene { grid-area: 1 / 1 / 4 }
  .home { grid-template-rows: auto auto auto }
}

@media (max-width: 520px) {
  .reading ol { grid-template-columns: 1fr }
  .reading li { grid-template-columns: 1fr 1fr; align-items: center }
}
