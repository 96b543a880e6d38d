.summary {
  margin-block: 0 0.625rem;
  color: var(--muted-foreground);
  font-size: 0.8125rem;
}

.ranking {
  max-height: max(17rem, 100vh - 25.25rem);
  overflow: auto;
  border: 1px solid var(--border);
  border-radius: var(--radius);
  background: var(--card);
}

ol {
  margin: 0;
  padding: 0;
  list-style: none;
}

li {
  margin: 0;
  border-bottom: 1px solid var(--border);
}

.choice {
  --specimen-height: 3.25rem;
  display: grid;
  grid-template: "specimen name name" auto "specimen worst bars" auto / minmax(0, 1fr) 5.25rem auto;
  align-items: center;
  gap: 0 0.375rem;
  width: 100%;
  padding: 0.375rem 0.625rem 0.375rem 0.375rem;
  border-radius: 0;
  outline-offset: -2px;
  text-align: start;
}

.choice:hover {
  background: var(--muted);
}

.choice[aria-pressed="true"] {
  background: var(--chosen);
  box-shadow: inset 3px 0 var(--primary);
}

.choice :global(.specimen) {
  grid-area: specimen;
}

.name {
  grid-area: name;
  align-self: end;
  font: italic 600 1.1rem var(--font-heading);
}

.worst {
  grid-area: worst;
  align-self: start;
  color: var(--muted-foreground);
  font-size: 0.75rem;
  white-space: nowrap;
}

.worst b {
  color: var(--grade);
}

.bars {
  display: flex;
  grid-area: bars;
  align-items: end;
  align-self: start;
  gap: 1px;
  width: 2.25rem;
  height: 0.9rem;
}

.bar {
  flex: 1;
  min-height: 2px;
  background: var(--grade);
}

.more {
  width: 100%;
  white-space: nowrap;
}

form {
  display: block;
  margin-top: 0.75rem;
  scroll-margin-bottom: 0.375rem;
}

label {
  font-size: 0.8125rem;
}

.own button {
  border: 1px solid var(--input);
  background: var(--card);
}

.own {
  display: grid;
  grid-template-columns: minmax(0, 1fr) auto auto;
  gap: 0.375rem;
  margin-top: 0.25rem;
}

@media (max-width: 60rem) {
  .ranking {
    max-height: 14.5rem;
  }
}

@media (forced-colors: active) {
  .choice {
    outline-offset: -5px;
  }

  .bar {
    background: CanvasText;
  }

  .choice[aria-pressed="true"] {
    --ring: Canvas;
    color: Canvas;
    background: CanvasText;
    box-shadow: none;
  }

  .choice[aria-pressed="true"] :is(.worst, b) {
    color: Canvas;
  }

  .choice[aria-pressed="true"] .bar {
    background: Canvas;
  }
}
