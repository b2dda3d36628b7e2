.sighting {
  position: relative;
  display: flex;
  gap: 0.4rem;
  align-items: center;
  width: auto;
  height: var(--row-height);
  min-height: 0;
  padding: 0 0.55rem 0 3px;
  border: 1px solid var(--rule);
  border-radius: 7px;
  background: var(--sheet);
  font-size: 0.85rem;
  font-weight: 600;
  cursor: pointer;
}

.sighting:hover { border-color: var(--lamp-edge) }
.sighting[aria-pressed="true"] {
  border-color: var(--lamp-edge);
  background: var(--hedge);
  box-shadow: 0 0 0 2px var(--lamp-edge);
  color: #ffeb8a;
}

.map { width: 1.5rem; height: 1.5rem; flex: none; border-radius: 3px; background: #2d4b3c }
.map polygon { fill: #ffeb8a }

.verdict {
  position: absolute;
  top: -4px;
  right: -4px;
  display: grid;
  place-items: center;
  width: 15px;
  height: 15px;
  border-radius: 50%;
  background: #3c8a45;
  color: white;
  font-size: 11px;
  line-height: 1;
}

.verdict :global(svg) { width: 11px; height: 11px; stroke-width: 4 }
.clashes .verdict { background: #c9302c }
.sighting.clashes { border-color: #c9302c; --lamp-edge: #c9302c }

/* Hints call a sighting by its witness, so where it's narrow the name goes under a smaller map. */
@container (max-width: 30rem) {
  .sighting { flex-direction: column; gap: 1px; justify-content: center; min-width: 2.1rem; padding: 0 1px; font-size: 0.65rem; line-height: 1 }
  .map { width: 1rem; height: 1rem; border-radius: 2px }
}
