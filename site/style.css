@import "stet/look";

@palette { color: #3c7a3a; gray: warm }

:root {
  --font-heading: "Iowan Old Style", "Palatino Linotype", Palatino, Georgia, "Liberation Serif", serif;
  --radius: 10px;
  --paper: light-dark(#f8f3e3, #171d15);
  --sheet: light-dark(#fffdf5, #212a1e);
  --rule: light-dark(#e0d6b8, #3a4634);
  --lamp: light-dark(#fdf0bf, #3f3f1e);
  --lamp-edge: light-dark(#b9860f, #e8c65a);
  --hedge: #17331f; /* paint/scenery.stet has the same green. */
}

html, body { background: var(--paper) }

p, h1, h2 { margin: 0 }
h2 { font-family: var(--font-heading) }

/* Both screens have the garden on the left, as large as the window's height allows. */
.screen {
  display: grid;
  grid-template-columns:
    minmax(17rem, min(100dvh - var(--around-stage), 50rem))
    minmax(19.75rem, 33rem);
  gap: 0.75rem min(2.25rem, 3vw);
  justify-content: center;
  align-items: start;
  padding: 1rem 1.5rem;
}

.scene, .side { display: grid; gap: 0.75rem; min-width: 0 }

/* The window sets the garden's size, and nothing under it can stretch it. */
.scene { container-type: inline-size; grid-template-columns: minmax(0, 1fr) }

.caption { display: grid; line-height: 1.35 }
.caption b { font-size: 1.05rem }

.under-stage {
  display: flex;
  gap: 0.5rem;
  align-items: center;
  justify-content: space-between;
  min-height: 2.25rem;
}

.under-stage b { margin-inline-end: 0.35rem }

@media (max-width: 820px) {
  .screen { padding-inline: 0.75rem }
}

@media (max-width: 820px) and (orientation: portrait) {
  .screen { grid-template-columns: minmax(0, 34rem); padding: 0.75rem }
}
