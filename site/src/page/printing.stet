// The sheet that's printed in place of the page, and how to fold it.
import icons { Icon }
import ../card/frames
import ./save_button { SaveButton }
import ./studio

fn print_card() {
  if studio.card_to_save() is not none { Window.print() }
}

pub view PrintButton() {
  <SaveButton on.click={print_card()}><Icon name={icons.printer}/>"Print card"</SaveButton>
}

// In each picture the shaded part goes behind, and the small rectangle is the card's front.
pub view FoldingGuide() {
  <ol aria-label="How to fold it">
    <li>
      <svg class="fold" viewBox="-1 -1 62 44" aria-hidden="true">
        <rect width="60" height="42"/>
        <rect class="behind" width="30" height="42"/>
        <path class="crease" d="M30 0V42"/>
        <path d="M8 8H22M6 11H24M10 14H20"/>
        <rect class="face" x="33" y="25" width="24" height="14" rx="1"/>
      </svg>
      "Print it, and fold the left half behind."
    </li>
    <li>
      <svg class="fold" viewBox="-1 -1 62 44" aria-hidden="true">
        <rect x="15" width="30" height="42"/>
        <rect class="behind" x="15" width="30" height="21"/>
        <path class="crease" d="M15 21H45"/>
        <rect class="face" x="18" y="25" width="24" height="14" rx="1"/>
      </svg>
      "Then fold the top half behind."
    </li>
    <li>
      <svg class="fold" viewBox="-1 -1 62 44" aria-hidden="true">
        <rect x="15" y="14" width="30" height="21"/>
        <path d="M22 28H38M25 31H35"/>
        <path class="face" d="M15 14H45L49 25H11Z"/>
      </svg>
      "Lift the front to read the message."
    </li>
  </ol>
}

// This is always there, though only paper shows it, so the browser's own Print gives it too. Both
// pictures are a <use> of the very elements that the page shows.
pub view Sheet() {
  <div class="sheet">
    if studio.has_mistake {
      <p>{studio.what_to_fix()}</p>
    } else {
      <svg class="fold-marks">
        <line x1="50%" y1="0" x2="50%" y2="5%"/>
        <line x1="50%" y1="95%" x2="50%" y2="100%"/>
        <line x1="0" y1="50%" x2="3.5%" y2="50%"/>
        <line x1="96.5%" y1="50%" x2="100%" y2="50%"/>
      </svg>
      <svg class="inside" viewBox={frames.snug}>
        <use href="#inside" transform="rotate(180)"/>
      </svg>
      <svg class="front" viewBox={frames.snug}><use href="#front"/></svg>
    }
  </div>
}
