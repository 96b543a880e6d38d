// The sheet that's printed in place of the page, and how to fold it.
import icons { Icon }
import ./save_button { SaveButton }
import ./studio

fn print_card() {
  if studio.card_to_save() is not none { Window.print() }
}

pub view PrintButton() {
  <SaveButton on.click={print_card()}><Icon name={icons.printer}/>"Print card"</SaveButton>
}

// This is always there, though only paper shows it, so the browser's own Print gives it too. Both
// pictures are a <use> of the very elements that the page shows.
pub view Sheet() {
  <div class="sheet">
    if studio.has_mistake {
      <p>{save_button.note()}</p>
    } else {
      <svg class="fold-marks">
        <line x1="50%" y1="0" x2="50%" y2="5%"/>
        <line x1="50%" y1="95%" x2="50%" y2="100%"/>
        <line x1="0" y1="50%" x2="3.5%" y2="50%"/>
        <line x1="96.5%" y1="50%" x2="100%" y2="50%"/>
      </svg>
      <svg class="inside" viewBox="-350 -210 700 420">
        <use href="#inside" transform="rotate(180)"/>
      </svg>
      <svg class="front" viewBox="-350 -210 700 420"><use href="#front"/></svg>
    }
  </div>
}
