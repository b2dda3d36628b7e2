/* It shrinks to stay on one line, so that nothing moves when a band is missed. */
.miss { font-size: min(1em, 4.15cqw); line-height: 1lh }

.picture { position: relative; display: grid }

/* It lies on the hedge, so that nothing moves when a day is settled. Long fractions take a line
   each, to stay between the lettuces' names. */
.place {
  position: absolute;
  top: 4%;
  left: 50%;
  display: flex;
  gap: 0.3em;
  align-items: center;
  width: max-content;
  max-width: 53%;
  min-height: 1.45em;
  translate: -50% -50%;
  padding: 0 0.5em;
  border-radius: 1em;
  background: #fff8e1;
  color: #22301b;
  font-size: clamp(0.65rem, 2.2cqw, 0.95rem);
  font-weight: 600;
  line-height: 1;
  text-align: center;
  text-wrap: balance;
  pointer-events: none;
}

.place span { flex: none }
.place :global(svg) { flex: none; width: 1.1em; height: 1.1em }

.crumbs { display: flex; flex-direction: row; gap: 0.3rem; align-items: center; min-width: 0 }
.crumbs button { flex: none }
.crumbs .muted { margin-inline-start: 0.4rem }
.crumb { gap: 0.3rem; padding-inline: 0.35rem 0.55rem }
.crumb :global(.lettuce) { width: 1.3rem; height: 1.3rem }

/* A quarter that's only pointed at. */
.crumb:disabled { opacity: 1; background: none; outline: 1px dashed var(--muted-foreground); outline-offset: -1px }

/* Four crumbs and Write in have to fit on one line, so a narrower garden has fewer words. */
@container (max-width: 34rem) {
  .roomy-only { display: none }
}

@container (max-width: 24rem) {
  .crumbs { gap: 0.15rem }
  .crumb { gap: 0.1rem; padding-inline: 0.2rem }
  .crumb :global(.lettuce) { width: 1.1rem; height: 1.1rem }
}

@container (max-width: 19.5rem) {
  .write-in span { display: none }
}
