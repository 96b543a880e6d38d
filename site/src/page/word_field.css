input {
  width: 100%;
  height: 3.25rem;
  margin-top: 0.5rem;
  padding-inline: 0.875rem;
  background: var(--card);
  font: italic 1.6rem var(--font-heading);
}

label {
  display: flex;
  align-items: center;
  gap: 0;
  font: 600 1.1rem var(--font-heading);
}

.examples {
  display: flex;
  flex-wrap: wrap;
  align-items: baseline;
  gap: 0 0.625rem;
  margin-top: 0.25rem;
  color: var(--muted-foreground);
  font-size: 0.8125rem;
}

.examples button {
  padding-block: 0.25rem;
  font-size: inherit;
}
