// What's in the fields for the word and the writing, and what's wrong with it, if anything.
import ./words { WordError }
import ./writing { Field, Writing, WritingError }

// Only this file can make an entry, so its problem is always the one that its text has.
pub type Entry<Problem> { pub readonly typed: Text, pub readonly problem: Problem? = none }

pub fn for_word(typed: Str) -> Entry<WordError> {
  _ = words.parse(typed) catch problem { return Entry { typed, problem } }
  Entry { typed }
}

// The three fields for writing, and the last good text of each.
pub type WritingEntries { pub readonly writing: Writing, by_field: [Entry<WritingError>; 3] }

pub fn WritingEntries.of(written: Writing) -> WritingEntries {
  claim result.writing == written and not result.has_mistake()
  claim every field: Field { result.entry(field).typed == written.text(field) }

  WritingEntries {
    writing: written,
    by_field: [
      Entry { typed: written.first_greeting },
      Entry { typed: written.second_greeting },
      Entry { typed: written.message },
    ],
  }
}

pub fn WritingEntries.entry(self, field: Field) -> read Entry<WritingError> {
  @by_field[Int(field)]
}

pub fn WritingEntries.has_mistake(self) -> Bool {
  @by_field.any(entry => entry.problem is not none)
}

pub fn WritingEntries.enter(edit self, field: Field, typed: Str) {
  claim @entry(field).typed == typed

  // A mistake leaves the card with its last good text.
  claim if @entry(field).problem is not none { @writing == old @writing }

  // It neither changes another field nor clears that one's mistake.
  claim every other: Field {
    other == field
      or (@entry(other) == old @entry(other) and @writing.text(other) == old @writing.text(other))
  }

  @by_field[Int(field)] = Entry { typed }
  @writing.set(field, typed) catch problem { @by_field[Int(field)].problem = problem }
}

// Whether some field has text, or a mistake, that it wouldn't have with the other's in its place.
pub fn WritingEntries.loses_text_to(self, other: WritingEntries) -> Bool {
  Field.all.any(field => {
    (mine, theirs) = (@writing.text(field), other.writing.text(field))
    @entry(field).problem is not none or (mine != "" and mine != theirs)
  })
}
