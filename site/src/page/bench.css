header {
  display: flex;
  flex-wrap: wrap;
  align-items: baseline;
  gap: 0.125rem 0.875rem;
  margin-bottom: 0.5rem;
}

header p {
  flex: 1 1 14rem;
  color: var(--muted-foreground);
  font-size: 0.8125rem;
}

.buttons {
  display: flex;
  margin-inline-start: auto;
}

.balance {
  margin-inline-end: 0.25rem;
  border: 1px solid var(--input);
  background: var(--card);
}

ol {
  display: grid;
  grid-template-columns: repeat(auto-fit, minmax(8.75rem, 1fr));
  gap: 0.5rem;
  margin: 0;
  padding: 0;
  list-style: none;
}

.tile {
  max-width: 16rem;
  margin: 0;
  padding: 0.375rem 0.5rem 0.5rem;
  border: 1px solid var(--border);
  border-top: 3px solid var(--grade);
  border-radius: var(--radius);
  background: var(--card);
}

.heading {
  display: flex;
  align-items: baseline;
  justify-content: space-between;
}

.letters {
  font: italic 600 1.05rem var(--font-heading);
}

.strain {
  color: var(--grade);
  font-size: 0.75rem;
}

.readings {
  --specimen-height: 4.5rem;
  display: grid;
  grid-template-columns: repeat(2, minmax(0, 1fr));
  gap: 0.375rem;
}

.clarity,
.clarity span {
  display: block;
  height: 3px;
  border-radius: 2px;
}

.clarity {
  background: var(--border);
}

.clarity span {
  background: var(--grade);
}

.verdict {
  display: block;
  color: var(--grade);
  font-size: 0.72rem;
  text-align: center;
  white-space: nowrap;
}

.misread .verdict {
  color: var(--alarm);
}

.perfect {
  margin: 0;
  color: var(--muted-foreground);
  font: italic 0.8125rem / 1.875rem var(--font-heading);
  text-align: center;
  white-space: nowrap;
}

.ways {
  --specimen-height: 2.125rem;
  display: grid;
  grid-template-columns: repeat(3, minmax(0, 1fr));
  gap: 2px;
}

.ways button {
  padding: 0;
  border-radius: 0.375rem;
  color: var(--muted-foreground);
}

.ways button:hover {
  background: var(--muted);
}

.ways button[aria-pressed="true"] {
  color: var(--foreground);
  background: var(--chosen);
  box-shadow: inset 0 0 0 1px var(--primary);
}

@media (max-width: 40rem) {
  header p {
    order: 1;
    flex-basis: 100%;
  }
}

@media (forced-colors: active) {
  .clarity {
    height: 7px;
    border: 1px solid CanvasText;
  }

  .clarity span {
    height: 100%;
    border-radius: 0;
    background: CanvasText;
  }

  .ways button[aria-pressed="true"] {
    color: Canvas;
    background: CanvasText;
    box-shadow: none;
  }
}
