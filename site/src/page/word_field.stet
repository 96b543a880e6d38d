// The field in which someone types the word for their card.
import ./studio
import ./wording

const examples: List<Text> = ["mom", "hello", "hooray", "yeah", "honey"]

pub view WordField() {
  <div class="word-field">
    <label for="word"><span class="step" aria-hidden="true">"1"</span>"Type a word"</label>
    <input
      id="word"
      value={studio.word_entry.typed}
      on.input={studio.type_word(value)}
      aria-invalid={studio.word_entry.problem is not none}
      aria-describedby="word-problem"
      autocomplete="off"
      autocapitalize="none"
      spellcheck="false"
    />
    <p id="word-problem" class="problem" role="status">
      if studio.word_entry.problem is some(problem) { {wording.mistake_in_word(problem)} }
    </p>
    <div class="examples">
      "Or try"
      for example in examples {
        <button class="link" aria-label="Type {example}" on.click={studio.type_word(example)}>
          {example}
        </button>
      }
    </div>
  </div>
}
