.preview {
  display: none;
  width: 14rem;
  margin: -0.5rem auto;
  filter: drop-shadow(0 1px 3px rgb(0 0 0 / 0.35));
}

.materials,
.papers,
.actions {
  display: flex;
  flex-wrap: wrap;
  align-items: center;
  gap: 0.5rem;
}

.materials {
  gap: 0.875rem 1.75rem;
}

.swatch {
  display: grid;
  place-items: center;
  width: 2.25rem;
  height: 2.25rem;
  padding: 0;
  border: 1px solid var(--input);
  border-radius: 50%;
  font: italic 600 1.25rem / 1 var(--font-heading);
}

.swatch[aria-pressed="true"] {
  box-shadow: 0 0 0 2px var(--card), 0 0 0 4px var(--primary);
  outline-offset: 5px;
}

@media (max-width: 60rem) {
  .preview {
    display: block;
  }
}

@media (forced-colors: active) {
  .swatch {
    --card: Canvas;
    --input: CanvasText;
    --primary: Highlight;
    forced-color-adjust: none;
  }
}
