// The cards that someone has kept in this browser.
import icons { Icon }
import json { Json }
import storage
import widgets/toasts
import ../card/code
import ../card/drawing { Card, Drawing }
import ../card/frames
import ../rules/words { spell }
import ../rules/writing { Field, Writing }
import ./art { CardArt }
import ./save_button { SaveButton }
import ./studio
import ./wording

// The cards' codes, with the newest first.
data Kept { codes: List<Text> = [] }
Kept is Json

// One card can have two codes, since older ones are in another order.
fn Kept.has(self, card: Card) -> Bool { @codes.any(card_code => code.read(card_code) == card) }

live kept = storage.slot("shelf", Kept {}, shows_notice: false)
live has_this_card = not @kept.has_failed and @kept.value.has(studio.card)

fn put(card: Card, position: Size) {
  @kept.change(it => {
    // Another tab may have kept the same card, or shortened the list, in the meantime.
    if not it.has(card) {
      it.codes.insert(min(position, it.codes.size), code.write(card))
    }
  })
}

fn keep_card() {
  card = studio.card_to_save() else return
  put(card, 0)
}

// Undo works whatever is in the fields, since it puts back a card that was kept already.
action remove(card_code: Text, card: Card, name: Text) {
  overlap if running

  position = @kept.value.codes.find(card_code) else return
  @kept.change(it => it.codes.retain(other => other != card_code))
  if await toasts.show_with_button("Removed {name}.", "Undo") { put(card, position) }
}

pub view KeepButton() {
  <SaveButton is_done={@has_this_card} on.click={keep_card()}>
    if @has_this_card {
      <Icon name={icons.check}/>
      "On your shelf"
    } else {
      <Icon name={icons.bookmark}/>
      "Keep on shelf"
    }
  </SaveButton>
}

pub view Shelf() {
  <section class="shelf" aria-labelledby="shelf-title" tabindex="-1">
    <h2 id="shelf-title">"Your shelf"</h2>
    if @kept.has_failed {
      <p class="problem" role="alert">
        "This browser couldn't store the shelf. Save a file instead."
      </p>
    }
    if @kept.value.codes.is_empty() {
      <p class="muted">"Cards that you keep will wait for you here, in this browser."</p>
    }
    <ul>
      for card_code in @kept.value.codes {
        card = code.read(card_code) else continue
        name = "{spell(card.design.word)} / {spell(card.design.partner)}"
        <KeptCard card={card} name={name} on.remove={remove(card_code, card, name)}/>
      }
    </ul>
  </section>
}

// The end of a kept card's spoken name. No writing has a colon or a slash to be confused with
// these.
fn describe(written: Writing) -> Text {
  var description = ""
  for field in Field.all {
    text = written.text(field)
    if text == "" { continue }
    description.add(", {wording.label(field).lower_ascii()}: {wording.spoken(text)}")
  }

  description
}

view KeptCard(card: Card, name: Str, on.remove) {
  live spoken = "{name}{describe(card.writing)}"

  fn open() {
    studio.open(card)
    Window.scroll_into_view("masthead")
  }

  <li>
    <button class="plain picture" aria-label="Open {@spoken}" on.click={open()}>
      <svg viewBox={frames.snug} aria-hidden="true">
        <CardArt drawing={Drawing.of(card)}/>
      </svg>
    </button>
    <span class="name">{name}</span>
    <button class="ghost icon small" aria-label="Remove {@spoken}" on.click={on.remove()}>
      <Icon name={icons.x}/>
    </button>
    if card.writing.message != "" { <Message text={card.writing.message}/> }
  </li>
}

view Message(text: Str) {
  <div class="message">
    for i, line in writing.lines_of(text) key i {
      <div class="line">
        for j, run in line.words().list() key j {
          if j > 0 { " " }
          <span>{run}</span>
        }
      </div>
    }
  </div>
}
