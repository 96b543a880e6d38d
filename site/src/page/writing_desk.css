header {
  display: flex;
  flex-wrap: wrap;
  align-items: baseline;
  gap: 0.125rem 0.875rem;
}

header p,
small {
  color: var(--muted-foreground);
  font-size: 0.8125rem;
}

.panel {
  grid-template-columns: repeat(2, minmax(0, 1fr));
  align-items: start;
}

input,
textarea {
  display: block;
  width: 100%;
  margin-top: 0.25rem;
}

textarea {
  min-height: 7rem;
  max-height: 16rem;
}

figure {
  width: 100%;
  max-width: 21rem;
  margin: 0 auto;
  text-align: center;
}

figure svg {
  display: block;
  width: 100%;
  margin-bottom: 0.25rem;
  background: #fff;
  box-shadow: 0 1px 3px rgb(0 0 0 / 0.35);
}

.front {
  display: none;
  grid-column: 1 / -1;
  width: 14rem;
  margin-inline: auto;
  filter: drop-shadow(0 1px 3px rgb(0 0 0 / 0.35));
}

@media (max-width: 60rem) {
  .front {
    display: block;
  }
}

@media (max-width: 40rem) {
  .panel {
    grid-template-columns: minmax(0, 1fr);
  }
}
