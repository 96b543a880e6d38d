// The fields in which someone writes their greetings and their message.
import ../card/frames
import ../card/inside
import ../card/style { Pen }
import ../rules/words
import ../rules/writing { Field, max_greeting, max_lines }
import ./art { Ink }
import ./studio
import ./wording

pub view WritingDesk() {
  <section class="writing" aria-labelledby="writing-title">
    <header>
      <h2 id="writing-title"><span class="step" aria-hidden="true">"4"</span>"Add your writing"</h2>
      <p>"Any of these can be left empty."</p>
    </header>
    <div class="panel">
      <WritingField field={:first_greeting}/>
      <WritingField field={:second_greeting}/>
      // On a phone, the card itself has been scrolled out of sight by now.
      <svg class="front" viewBox={frames.snug} aria-hidden="true"><use href="#front"/></svg>
      <WritingField field={:message}/>
      <Inside message={studio.card.writing.message} pen={studio.card.style.pen}/>
    </div>
  </section>
}

fn hint(field: Field) -> Text {
  match field {
    :first_greeting => "Above “{words.spell(studio.word)}”, up to {max_greeting} characters"
    :second_greeting => "Above “{words.spell(studio.partner)}”, once the card is turned over"
    :message => "Inside the printed card, up to {max_lines} lines"
  }
}

view WritingField(field: Field) {
  live entry = studio.writing_entries.entry(field)

  <div>
    <label for={field.name}>{wording.label(field)}</label>
    <small id="hint-{field.name}">{hint(field)}</small>
    if field is :message {
      <textarea
        id={field.name}
        value={@entry.typed}
        on.input={studio.write(field, value)}
        aria-invalid={@entry.problem is not none}
        aria-describedby="hint-{field.name} problem-{field.name}"
        autocomplete="off"
      ></textarea>
    } else {
      <input
        id={field.name}
        value={@entry.typed}
        on.input={studio.write(field, value)}
        aria-invalid={@entry.problem is not none}
        aria-describedby="hint-{field.name} problem-{field.name}"
        autocomplete="off"
      />
    }
    <p id="problem-{field.name}" class="problem" role="status">
      if @entry.problem is some(problem) { {wording.mistake_in_writing(problem)} }
    </p>
  </div>
}

view Inside(message: Str, pen: Pen) {
  live spoken = if message == "" { "It's blank." } else { wording.spoken(message) }

  <figure>
    <svg viewBox={frames.snug} role="img" aria-label="Inside the card: {@spoken}">
      <g id="inside" stroke={inside.ink_color}>
        for i, marks in inside.lines(message, pen) key i {
          <Ink marks={marks} pen={pen}/>
        }
      </g>
    </svg>
    <small>"Inside the card"</small>
  </figure>
}
