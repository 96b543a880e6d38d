input {
  width: 100%;
  height: 3.25rem;
  margin-top: 0.5rem;
  padding-inline: 0.875rem;
  background: var(--card);
  font: italic 1.6rem var(--font-heading);
}

label {
  display: flex;
  align-items: center;
  gap: 0;
  font: 600 1.1rem var(--font-heading);
}
