.diary {
  --row-height: 2rem;

  display: table;
  width: 100%;
  margin: 0;
  border-collapse: separate;
  border-spacing: 0;
  border: 1px solid var(--rule);
  border-radius: var(--radius);
  background: var(--sheet);
}

/* The hint's card lies over the foot of the diary, so scrolling to a row leaves room for it. It's
   tallest on the smallest phone, when it rules out three lettuces. */
.diary :global(button) {
  scroll-margin-block-end: 8rem;

  /* A finger's button makes the card 12 pixels taller. */
  @media (pointer: coarse) { scroll-margin-block-end: 8.5rem }
}

th, td { height: auto; padding: 0; border: 0; background: none; text-align: center; vertical-align: middle }
thead th { padding: 0.4rem 0 0.3rem; font-size: 0.72rem; vertical-align: bottom }
tbody th, tbody td { border-top: 1px solid var(--rule) }
tbody th { position: relative; width: 3.5rem; padding-inline-start: 1rem; font-size: 0.95rem; color: var(--foreground) }
td { width: 4.1rem; padding: 2px }

thead th:first-child { padding-inline-start: 1rem }
.seen { width: auto; padding-inline-start: 0.5rem; text-align: start }
.seen div { display: flex; gap: 0.4rem }

/* The days that the sighting speaks of are lit, and each has a square as large as its quarters. */
.in-view { background: var(--lamp) }
tbody tr:last-child > :first-child { border-end-start-radius: var(--radius) }
tbody tr:last-child > :last-child { border-end-end-radius: var(--radius) }

.size {
  position: absolute;
  top: 50%;
  left: 0.95rem;
  width: 18px;
  aspect-ratio: 1;
  translate: -50% -50%;
  background: var(--lamp-edge);
}

.size-2 { width: 12px }
.size-3 { width: 7px }
.size-4 { width: 4px }

.romaine { --leaf: #3fa653 }
.iceberg { --leaf: #4fb4c9 }
.lollo { --leaf: #d2456f }
.butterhead { --leaf: #d9b92e }

/* A tiny map of the garden, with this lettuce's quarter filled in. */
.corner {
  display: block;
  width: 18px;
  height: 18px;
  margin: 0 auto 2px;
  border: 1px solid var(--muted-foreground);
  border-radius: 3px;
  background: linear-gradient(var(--leaf), var(--leaf)) no-repeat 0 0 / 50% 50%;
}

.corner.iceberg { background-position: 100% 0 }
.corner.lollo { background-position: 0 100% }
.corner.butterhead { background-position: 100% 100% }

.mark {
  display: grid;
  place-items: center;
  width: 100%;
  height: var(--row-height);
  min-height: 0;
  padding: 0;
  border-radius: 7px;
  cursor: pointer;
  touch-action: manipulation;
  -webkit-touch-callout: none;
}

.mark :global(.lettuce) { opacity: 0.6; scale: 0.75; pointer-events: none; transition: scale 0.15s, opacity 0.15s }
.mark:hover { background: color-mix(in srgb, var(--leaf) 16%, transparent) }
.mark.passed-over :global(.lettuce) { opacity: 0.14; filter: grayscale(1) }
.mark.pointed { outline: 2px dashed var(--foreground); outline-offset: -2px }
.mark.crossed { color: var(--muted-foreground) }

.mark[aria-pressed="true"] {
  background: color-mix(in srgb, var(--leaf) 30%, transparent);
  box-shadow: inset 0 0 0 2px var(--leaf);
}

.mark[aria-pressed="true"] :global(.lettuce) { opacity: 1; scale: 1.05 }

@container (max-width: 30rem) {
  thead th { font-size: 0.62rem }
  tbody th { width: 3rem }
  td { width: 15% }
  .size { left: 0.8rem }
  .seen { padding-inline: 0.25rem }
  .seen div { gap: 0.25rem }
}
