.stage { position: relative }

canvas {
  display: block;
  width: 100%;
  height: auto;
  aspect-ratio: 1;
  border-radius: 18px;
  background: var(--hedge);
  box-shadow: 0 10px 30px -12px rgb(20 40 20 / 0.6);
}

/* Four clear buttons lie over the garden's quarters, and over the lettuces at their corners. */
.plot {
  position: absolute;
  inset: 0;
  display: grid;
  grid-template: 1fr 1fr / 1fr 1fr;
}

.plot button {
  height: auto;
  border-radius: 18px;
  background: none;
  cursor: pointer;
  touch-action: manipulation;
}

.plot button:focus-visible { outline: 3px solid #fff8e1; outline-offset: -6px }
