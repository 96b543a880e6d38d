// The buttons that save, copy or keep the card, and the note that says why they're unavailable.
import ../rules/words { spell }
import ./studio
import ./word_field

// Unlike `disabled`, aria-disabled lets the keyboard reach the button, so its note is read out.
pub view SaveButton(children: view(), is_done: Bool = false, ...button) {
  <button
    aria-disabled={is_done or studio.typing_problem is not none}
    aria-describedby="save-problem"
    ...
  >
    children()
  </button>
}

pub view SaveProblem() {
  <p id="save-problem" class="problem" role="status">
    if studio.typing_problem is some(problem) {
      "To save, fix the word in step 1. {word_field.explain(problem)} "
      "The card still says “{spell(studio.word)}”."
    }
  </p>
}
