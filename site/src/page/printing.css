.sheet {
  display: none;
}

@media print {
  .sheet {
    display: block;
  }
}

p {
  padding: 20mm;
  color: #000;
}

svg {
  position: fixed;
}

.fold-marks {
  inset: 0;
  width: 100%;
  height: 100%;
  stroke: #c8c8c8;
  stroke-width: 0.2mm;
}

/* Each is centered in its quarter, 9 mm from the edges and folds. US Letter is the narrower paper,
   and leaves 121.7 mm. */
.front,
.inside {
  width: calc(50% - 18mm);
  height: calc(50% - 18mm);
}

.front {
  right: 9mm;
  bottom: 9mm;
}

.inside {
  top: 9mm;
  left: 9mm;
}
