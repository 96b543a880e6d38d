.stage {
  display: grid;
  grid-template-columns: minmax(0, 2.1fr) minmax(0, 1fr);
  align-items: center;
  gap: 0 1.5rem;
  padding: 0.75rem 1.5rem 1rem;
  border-radius: 1.25rem;
  color: #f3ebdd;
  background: radial-gradient(120% 130% at 32% 30%, #3d6470, #1d3540 70%, #162832);
}

figure {
  margin: 0;
}

svg {
  display: block;
  width: 100%;
  overflow: visible;
  filter: drop-shadow(0 8px 12px rgb(0 0 0 / 0.4));
}

figcaption {
  color: #c9d8d9;
  font-size: 0.875rem;
  text-align: center;
}

figcaption b {
  color: #fff;
  font: italic 600 1.2rem var(--font-heading);
}

@media (max-width: 40rem) {
  .stage {
    grid-template-columns: minmax(0, 1fr);
    padding: 0.5rem 0.75rem 0.75rem;
  }

  .far {
    display: grid;
    grid-template-columns: 1fr 1fr;
    align-items: center;
    gap: 0.75rem;
    margin-top: 0.5rem;
  }

  .far b {
    display: block;
  }
}
