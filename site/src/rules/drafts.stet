// The design that's being worked on, and those that have been left for it.
import ./design { Design, Tuning }
import ./words { Word }

pub type Drafts {
  pub readonly current: Design,
  // The latest is last.
  earlier: List<Design>,
}

pub fn Drafts.new(first: Design) -> Drafts { Drafts { current: first, earlier: [] } }

spec fn Drafts.holds(self, design: Design) -> Bool { @current == design or @earlier.has(design) }

spec fn Drafts.holds_all_of(self, other: Drafts) -> Bool {
  @holds(other.current) and every design in other.earlier { @holds(design) }
}

fn have_same_words(a: Design, b: Design) -> Bool { a.word == b.word and a.partner == b.partner }

pub fn Drafts.tune(edit self, position: Size, tuning: Tuning) {
  require position < @current.tunings.size
  claim @earlier == old @earlier

  @current.tune(position, tuning)
}

// Whatever takes a design's place, nobody's work is lost.
pub fn Drafts.switch_to(edit self, next: Design) {
  claim @current == next and @holds_all_of(old self)

  left = replace(edit @current, next)
  @earlier.retain(draft => not have_same_words(draft, left))
  @earlier.push(left)
}

// Goes to the words of `fresh`, as they were last tuned.
pub fn Drafts.return_to(edit self, fresh: Design) {
  claim @current.word == fresh.word and @current.partner == fresh.partner
  claim @holds_all_of(old self)

  if have_same_words(@current, fresh) { return }
  @switch_to(copy (@earlier.last_where(draft => have_same_words(draft, fresh)) else fresh))
}

pub fn Drafts.reset(edit self) {
  claim @current.word == old @current.word and @current.partner == old @current.partner
  claim not @current.is_tuned() and @holds_all_of(old self)

  @current.reset()
}

// The partner that a word had when it was last left.
pub fn Drafts.last_partner(self, word: Word) -> Word? {
  @earlier.last_where(draft => draft.word == word)?.partner
}
