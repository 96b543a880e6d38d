// The fields in which someone writes their greetings and their message.
import ../rules/words
import ../rules/writing { Field, WritingError, max_greeting, max_line, max_lines }
import ./studio

pub view WritingDesk() {
  <section class="writing" aria-labelledby="writing-title">
    <header>
      <h2 id="writing-title"><span class="step" aria-hidden="true">"4"</span>"Add your writing"</h2>
      <p>"Any of these can be left empty."</p>
    </header>
    <div class="panel">
      <WritingField field={:first_greeting}/>
      <WritingField field={:second_greeting}/>
      <WritingField field={:message}/>
    </div>
  </section>
}

pub table label(field: Field) -> Str {
  :first_greeting  => "First greeting"
  :second_greeting => "Second greeting"
  :message         => "Message"
}

fn hint(field: Field) -> Text {
  match field {
    :first_greeting => "Above “{words.spell(studio.word)}”, up to {max_greeting} characters"
    :second_greeting => "Above “{words.spell(studio.partner)}”, once the card is turned over"
    :message => "Inside the printed card, up to {max_lines} lines"
  }
}

view WritingField(field: Field) {
  live problem = studio.entries.problem(field)

  <div>
    <label for={field.name}>{label(field)}</label>
    <small id="hint-{field.name}">{hint(field)}</small>
    if field is :message {
      <textarea
        id={field.name}
        value={studio.entries.typed(field)}
        on.input={studio.write(field, value)}
        aria-invalid={@problem is not none}
        aria-describedby="hint-{field.name} problem-{field.name}"
        autocomplete="off"
      ></textarea>
    } else {
      <input
        id={field.name}
        value={studio.entries.typed(field)}
        on.input={studio.write(field, value)}
        aria-invalid={@problem is not none}
        aria-describedby="hint-{field.name} problem-{field.name}"
        autocomplete="off"
      />
    }
    <p id="problem-{field.name}" class="problem" role="status">
      if @problem is some(problem) { {explain(problem)} }
    </p>
  </div>
}

pub fn explain(problem: WritingError) -> Text {
  match problem {
    :cannot_draw(character) =>
      "The pen can't draw “{character}”. Use only A to Z, digits and . , ! ? ' & - here."
    :long_greeting => "A greeting has room for {max_greeting} characters at most."
    :long_run => "A line has room for {max_line} characters, and can only break at a space."
    :too_many_lines =>
      "There's room for {max_lines} lines, counting blank ones and those that wrap."
  }
}
