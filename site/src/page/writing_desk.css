header {
  display: flex;
  flex-wrap: wrap;
  align-items: baseline;
  gap: 0.125rem 0.875rem;
}

header p,
small {
  color: var(--muted-foreground);
  font-size: 0.8125rem;
}

.panel {
  grid-template-columns: repeat(2, minmax(0, 1fr));
  align-items: start;
}

label {
  display: inline;
  margin-inline-end: 0.5rem;
}

input,
textarea {
  display: block;
  width: 100%;
  margin-top: 0.25rem;
}

textarea {
  min-height: 7rem;
  max-height: 16rem;
}

@media (max-width: 40rem) {
  .panel {
    grid-template-columns: minmax(0, 1fr);
  }

  small {
    display: block;
  }
}
