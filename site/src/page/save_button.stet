// The buttons that save, print, copy or keep the card, and the note that says why they're
// unavailable.
import ../rules/words { spell }
import ../rules/writing { Field }
import ./studio
import ./word_field
import ./writing_desk

// Unlike `disabled`, aria-disabled lets the keyboard reach the button, so its note is read out.
pub view SaveButton(children: view(), is_done: Bool = false, ...button) {
  <button aria-disabled={is_done or studio.has_mistake} aria-describedby="save-problem" ...>
    children()
  </button>
}

pub view SaveProblem() {
  <p id="save-problem" class="problem" role="status">
    if studio.has_mistake { {note()} }
  </p>
}

// Names each field that's wrong, and says why.
pub fn note() -> Text {
  var mistakes = List<Text>()
  if studio.word_entry.problem is some(problem) {
    kept = "The card still says “{spell(studio.word)}”."
    mistakes.push("the word in step 1. {word_field.advise(problem)} {kept}")
  }

  for field in Field.all {
    problem = studio.writing_entries.entry(field).problem else continue
    name = writing_desk.label(field).lower_ascii()
    mistakes.push("the {name} in step 4. {writing_desk.explain(problem)}")
  }

  "To save, fix {mistakes.join(" Also fix ")}"
}
