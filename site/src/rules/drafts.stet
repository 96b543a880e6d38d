// The design that's being worked on, and those that have been left for it.
import ./design { Design, Tuning }
import ./words { Word }

pub type Drafts {
  pub readonly current: Design,
  // The latest is last.
  earlier: List<Design>,
}

pub fn Drafts.new(first: Design) -> Drafts { Drafts { current: first, earlier: [] } }

spec fn Drafts.holds(self, design: Design) -> Bool { @current == design or @earlier.has(design) }

pub spec fn Drafts.holds_all_of(self, other: Drafts) -> Bool {
  @holds(other.current) and every design in other.earlier { @holds(design) }
}

fn have_same_words(a: Design, b: Design) -> Bool { a.word == b.word and a.partner == b.partner }

pub fn Drafts.tune(edit self, position: Size, tuning: Tuning) {
  require position < @current.tunings.size
  claim @earlier == old @earlier
  claim @current.word == old @current.word and @current.partner == old @current.partner
  claim every i, now in @current.tunings {
    now == if i == position { tuning } else { old @current.tunings[i] }
  }

  @current.tune(position, tuning)
}

// Whatever takes a design's place, nobody's work is lost.
pub fn Drafts.switch_to(edit self, next: Design) {
  claim @current == next and @holds_all_of(old self)

  left = replace(edit @current, next)
  @earlier.push(left)
  @earlier.retain(draft => draft != next)
}

// Goes to the words of `fresh`, as they were last tuned.
pub fn Drafts.return_to(edit self, fresh: Design) {
  claim @current.word == fresh.word and @current.partner == fresh.partner
  claim @holds_all_of(old self)

  if have_same_words(@current, fresh) { return }
  @switch_to(copy (@earlier.last_where(draft => have_same_words(draft, fresh)) else fresh))
}

pub fn Drafts.reset(edit self) {
  claim @current.word == old @current.word and @current.partner == old @current.partner
  claim not @current.is_tuned() and @holds_all_of(old self)

  var untuned = copy @current
  untuned.reset()
  @switch_to(untuned)
}

fn is_other_tuning(draft: Design, current: Design) -> Bool {
  have_same_words(draft, current) and draft.is_tuned() and draft != current
}

// Whether Balance, a reset or a kept card has displaced some tuning of the current words.
pub fn Drafts.has_earlier_tuning(self) -> Bool {
  @earlier.any(draft => is_other_tuning(draft, @current))
}

// Goes to the latest such tuning. The one that's left waits behind all the others, so that repeated
// calls visit each in turn.
pub fn Drafts.bring_back_tuning(edit self) {
  claim @current.word == old @current.word and @current.partner == old @current.partner
  claim (@current != old @current) == old @has_earlier_tuning()
  claim @holds_all_of(old self)

  position = @earlier.find_last_where(draft => is_other_tuning(draft, @current)) else return
  found = @earlier.remove(position)
  left = replace(edit @current, found)
  @earlier.insert(0, left)
}

// The partner that a word had when it was last left.
pub fn Drafts.last_partner(self, word: Word) -> Word? {
  @earlier.last_where(draft => draft.word == word)?.partner
}
