// The field in which someone types the word for their card.
import ../rules/words { WordError, max_letters, min_letters }
import ./studio

const examples: List<Text> = ["mom", "hello", "hooray", "yeah", "honey"]

pub view WordField() {
  <div class="word-field">
    <label for="word"><span class="step" aria-hidden="true">"1"</span>"Type a word"</label>
    <input
      id="word"
      value={studio.word_entry.typed}
      on.input={studio.type_word(value)}
      aria-invalid={studio.word_entry.problem is not none}
      aria-describedby="word-problem"
      autocomplete="off"
      autocapitalize="none"
      spellcheck="false"
    />
    <p id="word-problem" class="problem" role="status">
      if studio.word_entry.problem is some(problem) { {advise(problem)} }
    </p>
    <div class="examples">
      "Or try"
      for example in examples {
        <button class="link" aria-label="Type {example}" on.click={studio.type_word(example)}>
          {example}
        </button>
      }
    </div>
  </div>
}

// A phrase in the word's field is probably meant for a greeting.
pub fn advise(problem: WordError) -> Text {
  is_phrase = problem is :not_a_letter(character) and character.is_space()
  if is_phrase {
    "{explain(problem)} Put the rest in a greeting, in step 4."
  } else {
    explain(problem)
  }
}

pub fn explain(problem: WordError) -> Text {
  match problem {
    :too_short => "Type at least {min_letters} letters."
    :too_long => "A card has room for {max_letters} letters at most."
    :not_a_letter(character) if character.is_space() => "Use just one word, with no spaces."
    :not_a_letter(character) => "The pen can't draw “{character}”. Use the letters A to Z."
  }
}
