.stage {
  display: grid;
  grid-template: "near far" 1fr "near controls" auto / minmax(0, 2.1fr) minmax(0, 1fr);
  align-items: center;
  gap: 0 1.5rem;
  padding: 0.75rem 1.5rem 1rem;
  border-radius: 1.25rem;
  color: #f3ebdd;
  background: radial-gradient(120% 130% at 32% 30%, #3d6470, #1d3540 70%, #162832);
}

figure {
  margin: 0;
}

figure svg {
  display: block;
  width: 100%;
  overflow: visible;
  filter: drop-shadow(0 8px 12px rgb(0 0 0 / 0.4));
}

.near {
  grid-area: near;
}

/* A finger can still scroll the page from the card, and turns it by starting sideways. */
.near svg {
  cursor: grab;
  touch-action: pan-y pinch-zoom;
  user-select: none;
}

.near svg:active {
  cursor: grabbing;
}

.far {
  grid-area: far;
}

.controls {
  display: flex;
  grid-area: controls;
  flex-wrap: wrap;
  justify-content: center;
  gap: 0.5rem;
  padding-block: 0.5rem;
}

.controls button {
  min-width: 5.5rem;
  border: 1px solid rgb(255 255 255 / 0.3);
  color: #fff;
  background: rgb(255 255 255 / 0.1);
  outline-color: #fff;
}

.controls button:hover {
  background: rgb(255 255 255 / 0.22);
}

figcaption {
  color: #c9d8d9;
  font-size: 0.875rem;
  text-align: center;
}

figcaption b {
  color: #fff;
  font: italic 600 1.2rem var(--font-heading);
}

figcaption i {
  color: #ffd9a3;
  font: italic 1rem var(--font-heading);
}

/* The captions swap as the card spins, so both get room for a long one, and the page stays still. */
@media (max-width: 72rem) {
  .stage:has(i) .near figcaption {
    min-height: 3rem;
  }
}

@media (max-width: 40rem) {
  .stage {
    grid-template: "near near" "far controls" / minmax(0, 1fr) minmax(0, 1fr);
    gap: 0.5rem 0.75rem;
    padding: 0.5rem 0.75rem 0.75rem;
  }

  .controls {
    flex-direction: column;
  }

  .stage:has(i) .far figcaption {
    min-height: 5.5rem;
  }

  .far b:last-child {
    display: block;
  }
}

@media (forced-colors: active) {
  .stage {
    outline: 1px solid CanvasText;
    background: Canvas;
  }
}
