.sheet {
  display: none;
}

@media print {
  .sheet {
    display: block;
  }
}

p {
  padding: 20mm;
  color: #000;
}

.sheet svg {
  position: fixed;
}

.fold-marks {
  inset: 0;
  width: 100%;
  height: 100%;
  stroke: #c8c8c8;
  stroke-width: 0.2mm;
}

/* Each is centered in its quarter, 9 mm from the edges and folds. US Letter is the narrower paper,
   and leaves 121.7 mm. */
.front,
.inside {
  width: calc(50% - 18mm);
  height: calc(50% - 18mm);
}

.front {
  right: 9mm;
  bottom: 9mm;
}

.inside {
  top: 9mm;
  left: 9mm;
}

ol {
  display: grid;
  grid-template-columns: repeat(auto-fit, minmax(14rem, 1fr));
  gap: 0.5rem 1rem;
  margin: 0;
  padding: 0.875rem 0 0;
  border-top: 1px solid var(--border);
  color: var(--muted-foreground);
  font-size: 0.8125rem;
}

li {
  display: flex;
  align-items: center;
  gap: 0.625rem;
  margin: 0;
}

.fold {
  flex: none;
  width: 4.5rem;
  fill: #fff;
  stroke: #77716a;
  stroke-width: 0.6;
}

.behind {
  fill: #ddd6c9;
  stroke: none;
}

.crease {
  stroke: var(--primary);
  stroke-width: 1.2;
  stroke-dasharray: 3 2;
}

.face {
  fill: var(--primary);
  stroke: none;
}
