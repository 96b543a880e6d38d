.slider {
  display: flex;
  align-items: center;
  gap: 0.375rem;
}

.slider span {
  font: italic 600 1.05rem var(--font-heading);
}

/* Neither end of the slider is "more", so its track isn't filled. A notch marks the middle. */
input {
  flex: 1;
  min-width: 0;
  height: 1.875rem;
  appearance: none;
  background:
    linear-gradient(var(--input) 0 0) center / 2px 10px no-repeat,
    linear-gradient(var(--input) 0 0) center / 100% 2px no-repeat;
  cursor: pointer;
}

input::-webkit-slider-runnable-track {
  background: none;
}

input::-moz-range-track,
input::-moz-range-progress {
  background: none;
}

input::-webkit-slider-thumb {
  width: 1.125rem;
  height: 1.125rem;
  appearance: none;
  border: 0;
  border-image: none;
  border-radius: 50%;
  box-shadow: none;
  background: var(--primary);
}

input::-moz-range-thumb {
  border: 0;
  background: var(--primary);
}

@media (forced-colors: active) {
  input {
    --input: CanvasText;
    --primary: Highlight;
    forced-color-adjust: none;
  }
}
