// The table that the card lies on. The view from across it is a <use> of the very same elements.
import ../rules/words { spell }
import ./art { CardArt }
import ./studio

pub view Stage() {
  <section class="stage" aria-label="Your card">
    <figure class="near">
      <svg viewBox="-370 -240 740 480" role="img" aria-label="The card">
        <g id="card"><CardArt drawing={studio.drawing}/></g>
      </svg>
      <figcaption>"Your side reads " <b>{spell(studio.word)}</b></figcaption>
    </figure>
    <figure class="far">
      <svg viewBox="-370 -240 740 480" role="img" aria-label="The same card, turned over">
        <use href="#card" transform="rotate(180)"/>
      </svg>
      <figcaption>"Turned over, it reads " <b>{spell(studio.partner)}</b></figcaption>
    </figure>
  </section>
}
