// What's in the three fields for writing, and the last good text of each.
import ./writing { Field, Writing, WritingError }

data Entry { typed: Text, problem: WritingError? = none }

pub type Entries { pub readonly writing: Writing, by_field: [Entry; 3] }

pub fn Entries.of(written: Writing) -> Entries {
  claim result.writing == written and not result.has_mistake()
  claim every field: Field { result.typed(field) == written.text(field) }

  Entries {
    writing: written,
    by_field: [
      Entry { typed: written.first_greeting },
      Entry { typed: written.second_greeting },
      Entry { typed: written.message },
    ],
  }
}

pub fn Entries.typed(self, field: Field) -> Str { @by_field[Int(field)].typed }
pub fn Entries.problem(self, field: Field) -> WritingError? { @by_field[Int(field)].problem }
pub fn Entries.has_mistake(self) -> Bool { @by_field.any(entry => entry.problem is not none) }

pub fn Entries.enter(edit self, field: Field, typed: Str) {
  claim @typed(field) == typed

  // A mistake leaves the card with its last good text.
  claim if @problem(field) is not none { @writing == old @writing }

  // It neither changes another field nor clears that one's mistake.
  claim every other: Field {
    other == field
      or (@typed(other) == old @typed(other)
        and @problem(other) == old @problem(other)
        and @writing.text(other) == old @writing.text(other))
  }

  @by_field[Int(field)] = Entry { typed }
  @writing.set(field, typed) catch problem { @by_field[Int(field)].problem = problem }
}

// Whether some field has text, or a mistake, that it wouldn't have with the other's in its place.
pub fn Entries.loses_text_to(self, other: Entries) -> Bool {
  Field.all.any(field => {
    (mine, theirs) = (@writing.text(field), other.writing.text(field))
    @problem(field) is not none or (mine != "" and mine != theirs)
  })
}
