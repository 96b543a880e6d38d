.shelf {
  outline: none;
}

p {
  margin-top: 0.375rem;
  font-size: 0.875rem;
}

ul {
  display: grid;
  grid-template-columns: repeat(auto-fill, minmax(10rem, 1fr));
  gap: 0.75rem 1rem;
  margin: 0.625rem 0 0;
  padding: 0;
  list-style: none;
}

li {
  display: grid;
  grid-template-columns: minmax(0, 1fr) auto;
  align-content: start;
  align-items: center;
  gap: 0.125rem;
  margin: 0;
}

.picture {
  grid-column: 1 / -1;
  padding: 0;
}

.picture svg {
  display: block;
  width: 100%;
  height: auto;
  filter: drop-shadow(0 1px 2px rgb(0 0 0 / 0.35));
}

@media (hover: hover) and (prefers-reduced-motion: no-preference) {
  .picture svg {
    transition: rotate 0.7s;
    pointer-events: none;
  }

  .picture:hover svg {
    rotate: 180deg;
  }
}

.name {
  font: italic 0.95rem var(--font-heading);
}

/* The face has serifs, so that I and l differ. */
.message {
  grid-column: 1 / -1;
  font: 0.875rem / 1.3 var(--font-heading);
}

/* The rest of a line that wraps is indented, so that it doesn't look like a line of its own. */
.line {
  min-height: 1lh;
  padding-inline-start: 0.75em;
  text-indent: -0.75em;
}

/* The rest of a word that has to break is indented further, so that it doesn't look like two. */
.line span {
  display: inline-block;
  max-width: 100%;
  overflow-wrap: anywhere;
  text-indent: 0;
  text-indent: 1.5em hanging;
  vertical-align: top;
}
