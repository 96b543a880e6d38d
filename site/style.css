@import "stet/look";

@palette { color: #b5432e; gray: warm }

:root {
  --font-heading: "Iowan Old Style", "Palatino Linotype", Palatino, Georgia, "Liberation Serif", serif;
  --radius: 0.625rem;
  --desk: light-dark(#f6f0e5, #171513);
  --alarm: light-dark(#b02626, #ff8f85);
  --chosen: light-dark(#fbe9d7, #3b2a20);
}

html,
body {
  background: var(--desk);
}

main {
  display: grid;
  grid-template-columns: 19rem minmax(0, 1fr);
  align-items: start;
  gap: 1rem 2rem;
  max-width: 80rem;
  margin-inline: auto;
  padding: 1rem 1.5rem 3rem;
}

/* The end of the page can be scrolled out from under three notices. */
main:has(.toast) {
  padding-bottom: 12rem;
}

.masthead {
  display: flex;
  flex-wrap: wrap;
  grid-column: 1 / -1;
  align-items: baseline;
  gap: 0.125rem 1.25rem;
}

.masthead h1 {
  font-size: 1.9rem;
}

.masthead p {
  color: var(--muted-foreground);
}

.masthead h1 span {
  display: inline-block;
  color: var(--primary-text);
  font-style: italic;
  transition: rotate 0.6s;
}

.masthead h1:hover span {
  rotate: 180deg;
}

.hunt,
.workshop {
  display: flex;
  flex-direction: column;
  gap: 1.125rem;
}

h2 {
  font: 600 1.1rem var(--font-heading);
}

.step {
  display: inline-grid;
  place-items: center;
  width: 1.4rem;
  height: 1.4rem;
  margin-right: 0.5rem;
  border-radius: 50%;
  color: var(--primary-foreground);
  background: var(--primary);
  font: 700 0.8rem var(--font-sans);
  vertical-align: 0.1em;
}

.natural { --grade: light-dark(#1d7548, #6fd39c) }
.easy { --grade: light-dark(#5c7412, #bdd565) }
.strained { --grade: light-dark(#a35c00, #f2b556) }
.tangled { --grade: var(--alarm) }

.specimen {
  display: block;
  width: 100%;
  height: var(--specimen-height);
}

.panel {
  display: grid;
  gap: 0.875rem;
  margin-top: 0.625rem;
  padding: 0.875rem;
  border: 1px solid var(--border);
  border-radius: var(--radius);
  background: var(--card);
}

/* This leaves room for a focus ring at the window's edge. */
:focus {
  scroll-margin-block: 0.25rem;
}

.problem {
  color: var(--alarm);
  font-size: 0.875rem;
}

.problem:not(:empty) {
  margin-top: 0.375rem;
}

/* With room to spare, the card and its partners stay in sight while the rest scrolls. */
@media (width > 60rem) and (min-height: 46rem) {
  .hunt,
  .stage {
    position: sticky;
    top: 0.75rem;
    z-index: 1;
  }

  /* Scrolling can't show more of this column, so all of it fits below the masthead. The list of
     partners gives up the room. */
  .hunt {
    max-height: calc(100vh - 5.5rem);
  }

  .partners {
    display: flex;
    flex-direction: column;
    min-height: 0;
  }

  /* With room for a reason of two lines, the field stays still when a partner is refused. */
  .partners form {
    flex: none;
    min-height: 6.375rem;
  }

  .stage {
    box-shadow: 0 0 0 0.75rem var(--desk);
  }

  /* The browser scrolls a focused control, or its caret, clear of the card. This is more than the
     card's table ever takes, and leaves room for the tallest message field. */
  html:has(.stage ~ section :focus) {
    scroll-padding-top: 29.5rem;
  }
}

/* In one column, the card comes straight after the word, so that it's in sight while typing. */
@media (max-width: 60rem) {
  main {
    grid-template-columns: minmax(0, 1fr);
    gap: 1.25rem;
    padding-inline: 0.875rem;
  }

  .hunt,
  .workshop {
    display: contents;
  }

  .masthead,
  .word-field,
  .stage {
    order: -1;
  }
}

/* High contrast drops backgrounds and shadows, so a part that's drawn with one names the theme's
   own colors, or opts out with forced-color-adjust. One that opts out gets this focus ring. */
@media (forced-colors: active) {
  :root {
    --ring: Highlight;
  }
}

/* On paper there's only the sheet of page/printing.stet. With no margin, the page's middle is the
   paper's, and the browser has no room for its own header and footer. */
@page {
  size: landscape;
  margin: 0;
}

@media print {
  html,
  body {
    color-scheme: light;
    background: none;
  }

  body > :not(.sheet) {
    display: none !important;
  }
}
