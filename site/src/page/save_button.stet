// The buttons that save, print, copy or keep the card, and the note that says why they're
// unavailable.
import ./studio

// Unlike `disabled`, aria-disabled lets the keyboard reach the button, so its note is read out.
pub view SaveButton(children: view(), is_done: Bool = false, ...button) {
  <button aria-disabled={is_done or studio.has_mistake} aria-describedby="save-problem" ...>
    children()
  </button>
}

pub view SaveProblem() {
  <p id="save-problem" class="problem" role="status">
    if studio.has_mistake { {studio.what_to_fix()} }
  </p>
}
