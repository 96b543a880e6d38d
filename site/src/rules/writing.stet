// The plain writing on a card, and how to read it from what someone has typed.
import unicode
import ./words

pub const max_greeting = 30
pub const max_line = 36
pub const max_lines = 6

pub type WritingError = cannot_draw(Char) | long_greeting | long_run | too_many_lines

pub fn is_drawable(character: u8) -> Bool {
  character is 'A'..='Z' | 'a'..='z' | '0'..='9' | ' ' | '.' | ',' | '!' | '?' | '\'' | '&' | '-'
}

// The first greeting is for the upright card, and the second is for when it's turned over.
pub type Field = first_greeting | second_greeting | message

// Each text is as the pen will write it. Any of them may be empty.
pub type Writing {
  pub readonly first_greeting: Text = "",
  pub readonly second_greeting: Text = "",
  // This has only the line breaks that were typed.
  pub readonly message: Text = "",
}
  claim @first_greeting.size <= max_greeting and @second_greeting.size <= max_greeting

pub fn Writing.new() -> Writing { Writing {} }

pub fn Writing.text(self, field: Field) -> Str {
  match field {
    :first_greeting => @first_greeting
    :second_greeting => @second_greeting
    :message => @message
  }
}

pub fn Writing.has_greeting(self) -> Bool { @first_greeting != "" or @second_greeting != "" }

// A mistake leaves the writing as it was.
pub fn Writing.set(edit self, field: Field, typed: Str) {
  claim if fails { identical(self, old self) }
  claim every other: Field { other == field or @text(other) == old @text(other) }

  match field {
    :first_greeting => @first_greeting = parse_greeting(typed)
    :second_greeting => @second_greeting = parse_greeting(typed)
    :message => @message = parse_message(typed)
  }
}

fn parse_greeting(typed: Str) -> Text {
  greeting = tidy(typed)
  if greeting.size > max_greeting { fail WritingError.long_greeting }
  greeting
}

fn parse_message(typed: Str) -> Text {
  claim if succeeds and lines_of(result) returns inside {
    inside.size <= max_lines and every line in inside { line.size <= max_line }
  }

  var tidied = List<Text>()
  for line in typed.split('\n') { tidied.push(tidy(line)) }
  message: Text = tidied.join("\n").trim()
  lines = lines_of(message)
  if lines.any(line => line.size > max_line) { fail WritingError.long_run }
  if lines.size > max_lines { fail WritingError.too_many_lines }
  message
}

// One line in the characters that the pen has, with single spaces and none at its ends.
fn tidy(typed: Str) -> Text {
  var line = ""
  for character in typed.chars {
    if words.is_ignored(character) { continue }
    line.add(drawn_as(character) else fail WritingError.cannot_draw(character))
  }

  line.words().list().join(" ")
}

fn drawn_as(character: Char) -> Text? {
  if character.is_space() { return " " }
  if character is '‘' | '’' { return "'" }
  if words.letter_for(character) is some(letter) {
    return if unicode.is_upper(character) { letter.name.upper_ascii() } else { letter.name }
  }

  text = "{character}"
  if text.bytes.all(is_drawable) { text } else { none }
}

// The lines that a message takes up inside the card.
pub fn lines_of(message: Str) -> List<Text> {
  if message.is_empty() { return [] }
  message.split('\n')
    .list()
    .flat_map(typed => wrap(typed.words().list()).map(line => line.join(" ")))
}

// Shares out the runs of one typed line. A run that's too long gets a line to itself.
fn wrap(runs: [Str]) -> List<List<Str>> {
  // No run is lost, split or moved.
  claim result.flat_map(line => line) == runs

  // Each line fits, and couldn't have taken the next run.
  claim every line in result { line.size == 1 or width(line) <= max_line }
  claim every i in 1..result.size {
    result[i - 1].size > 0
      and result[i].size > 0
      and width(result[i - 1]) + 1 + result[i][0].size > max_line
  }

  var lines = List<List<Str>>(), line = List<Str>()
  for run in runs {
    if not line.is_empty() and width(line) + 1 + run.size > max_line {
      lines.push(replace(edit line, []))
    }

    line.push(run)
  }

  lines.push(line)
  lines
}

// How many characters some runs take, with a space between each and the next.
fn width(runs: [Str]) -> Int { runs.sum(run => run.size + 1) - 1 }
