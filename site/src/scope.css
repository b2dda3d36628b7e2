.crumbs { display: flex; flex-direction: row; gap: 0.3rem; align-items: center; min-width: 0 }
.crumbs button { flex: none }
.crumbs .muted { margin-inline-start: 0.4rem }
.crumb { gap: 0.3rem; padding-inline: 0.35rem 0.55rem }
.crumb :global(.lettuce) { width: 1.3rem; height: 1.3rem }

/* A quarter that's only pointed at. */
.crumb:disabled { opacity: 1; background: none; outline: 1px dashed var(--muted-foreground); outline-offset: -1px }

/* Four crumbs and Write in have to fit on one line, so a narrower garden has fewer words. */
@container (max-width: 34rem) {
  .roomy-only { display: none }
}

@container (max-width: 24rem) {
  .crumbs { gap: 0.15rem }
  .crumb { gap: 0.1rem; padding-inline: 0.2rem }
  .crumb :global(.lettuce) { width: 1.1rem; height: 1.1rem }
}

@container (max-width: 19.5rem) {
  .write-in span { display: none }
}
