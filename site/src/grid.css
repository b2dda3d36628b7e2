.diary {
  display: table;
  width: 100%;
  margin: 0;
  border-collapse: separate;
  border-spacing: 0;
  border: 1px solid var(--rule);
  border-radius: var(--radius);
  background: var(--sheet);
}

th, td { height: auto; padding: 0; border: 0; background: none; text-align: center; vertical-align: middle }
thead th { padding: 0.4rem 0 0.3rem; font-size: 0.72rem; vertical-align: bottom }
tbody th, tbody td { border-top: 1px solid var(--rule) }
tbody th { width: 3.25rem; font-size: 0.95rem; color: var(--foreground) }
td { width: 4.1rem; padding: 2px }

.romaine { --leaf: #3fa653 }
.iceberg { --leaf: #4fb4c9 }
.lollo { --leaf: #d2456f }
.butterhead { --leaf: #d9b92e }

/* A tiny map of the garden, with this lettuce's quarter filled in. */
.corner {
  display: block;
  width: 18px;
  height: 18px;
  margin: 0 auto 2px;
  border: 1px solid var(--muted-foreground);
  border-radius: 3px;
  background: linear-gradient(var(--leaf), var(--leaf)) no-repeat 0 0 / 50% 50%;
}

.corner.iceberg { background-position: 100% 0 }
.corner.lollo { background-position: 0 100% }
.corner.butterhead { background-position: 100% 100% }

.mark {
  display: grid;
  place-items: center;
  width: 100%;
  height: var(--row-height, 2rem);
  min-height: 0;
  padding: 0;
  border-radius: 7px;
  cursor: pointer;
  touch-action: manipulation;
  -webkit-touch-callout: none;
}

.mark :global(.lettuce) { opacity: 0.6; scale: 0.75; pointer-events: none; transition: scale 0.15s, opacity 0.15s }
.mark:hover { background: color-mix(in srgb, var(--leaf) 16%, transparent) }
.mark.passed-over :global(.lettuce) { opacity: 0.14; filter: grayscale(1) }
.mark.crossed { color: var(--muted-foreground) }

.mark[aria-pressed="true"] {
  background: color-mix(in srgb, var(--leaf) 30%, transparent);
  box-shadow: inset 0 0 0 2px var(--leaf);
}

.mark[aria-pressed="true"] :global(.lettuce) { opacity: 1; scale: 1.05 }
