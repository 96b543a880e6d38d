expect parse_greeting("") == "" and parse_greeting("   ") == ""
expect parse_greeting("  Happy   60th, ") == "Happy 60th,"
expect parse_greeting("You’re 60 - well, well!") == "You're 60 - well, well!"
expect parse_greeting("Class of ‘27") == "Class of '27"
expect parse_message("‘Til we meet again, it’s bye") == "'Til we meet again, it's bye"
expect parse_greeting("Mr. & Mrs. Who?") == "Mr. & Mrs. Who?"
expect parse_greeting("ÉLOÏSE, Łukasz, İpek, Søren") == "ELOISE, Lukasz, Ipek, Soren"
expect parse_greeting("Zoe\u{308} Đặng Yıldız") == "Zoe Dang Yildiz"
expect parse_greeting("\u{202a} get\u{a0} \u{200b}\twell\u{202c}") == "get well"

expect parse_greeting("Hi :)") fails WritingError.cannot_draw(':')
expect parse_greeting("Grüße") fails WritingError.cannot_draw('ß')
expect parse_greeting("Hi 🎂") fails WritingError.cannot_draw('🎂')
expect parse_message("Hi\n“you”") fails WritingError.cannot_draw('“')

test "of the ASCII characters that show, just letters, digits and . , ! ? ' & - are taken, and as they are" {
  taken = "ABCDEFGHIJKLMNOPQRSTUVWXYZabcdefghijklmnopqrstuvwxyz0123456789.,!?'&-"
  for code in 33..127 {
    character = Char(u8(code))
    if taken.has(u8(code)) {
      expect parse_greeting("{character}") == "{character}"
    } else {
      expect parse_greeting("{character}") fails WritingError.cannot_draw(_)
    }
  }
}

test "a greeting has room for 30 characters, counted once it's tidy" {
  expect parse_greeting("W".repeat(30)).size == 30
  expect parse_greeting("W".repeat(31)) fails WritingError.long_greeting
  expect parse_greeting("  {"é".repeat(14)}     {"e\u{301}".repeat(15)}  ").size == 30
  expect parse_greeting("{"e".repeat(15)} {"e".repeat(15)}") fails WritingError.long_greeting
}

fn inside(typed: Str) -> List<Text> { lines_of(parse_message(typed)) }

test "a message keeps its line breaks, wraps at spaces, and has room for six lines" {
  typed = "Dear Mom,\n\nSixty years, and you still turn every day upside down.\nLove, Zoë & Sam"
  expect inside(typed) == [
    "Dear Mom,",
    "",
    "Sixty years, and you still turn",
    "every day upside down.",
    "Love, Zoe & Sam",
  ]
  expect inside("{typed}\nxx").size == 6
  expect inside("{typed}\nxx\nxx") fails WritingError.too_many_lines
  expect inside("{typed}\n\nxx") fails WritingError.too_many_lines
}

test "blank lines are dropped from either end of a message" {
  expect inside("") == [] and inside(" \n\n \n") == []
  expect inside("\n \n\n a \n \n\n\n\n b \n\n \n\n") == ["a", "", "", "", "", "b"]
  expect inside("a\r\nb\r\n") == ["a", "b"]
}

test "a line has room for 36 characters, and only a space can break it" {
  (w17, w18, w36) = ("W".repeat(17), "W".repeat(18), "W".repeat(36))
  expect inside(w36) == [w36]
  expect inside("{w36}W") fails WritingError.long_run
  expect inside("a {w18}-{w18} b") fails WritingError.long_run
  expect inside("{w17}   {w18}") == ["{w17} {w18}"]
  expect inside("{w18} {w18}") == [w18, w18]
  expect inside("{w36} ".repeat(6)).size == 6
  expect inside("{w36} ".repeat(7)) fails WritingError.too_many_lines
}

// A slow, plain model, which cuts each line at the last space that it can.
fn model_lines(typed: Str) -> List<Text>? {
  var rest: Text = typed, lines = List<Text>()
  while rest.size > 36 {
    space = try rest[..37].find_last(' ')
    lines.push(rest[..space])
    rest = "{rest[space + 1..]}"
  }

  lines + [rest]
}

type RunSize = Int where 1 <= it <= 37

test "any line wraps as the model does" (sizes: List<RunSize>) {
  if sizes.is_empty() { return }
  typed = sizes.map(size => "{size % 10}".repeat(size)).join(" ")
  match model_lines(typed) {
    none => expect inside(typed) fails WritingError.long_run
    some(lines) if lines.size > 6 => expect inside(typed) fails WritingError.too_many_lines
    some(lines) => expect inside(typed) == lines
  }
}

test "whatever is typed, a field is left as it was or has text that the pen can draw" (
  field: Field,
  typed: Text,
) {
  var writing = Writing { first_greeting: "a", second_greeting: "b", message: "c" }
  before = copy writing
  writing.set(field, typed) catch _ {
    expect writing == before
    return
  }

  expect writing.text(field).bytes.all(byte => is_drawable(byte) or byte == '\n')
  for other in Field.all {
    if other != field { expect writing.text(other) == before.text(other) }
  }
}
