// A voyage is saved as the list of what was done, and restored by doing it all again. So a restored
// voyage keeps every rule, whatever has happened to the saved text.
import json { Json }
import ./grid { Cell, Direction, columns, rows }
import ./terrain
import ./tide
import ./voyage { Act, Voyage }

// A long voyage has thousands of acts, so each is saved as one number. A wait is its minutes made
// negative, 0 to 3 are the directions, and the rest are casts at each cell.
const first_cast = 4
pub type Code = Int where -tide.period <= it < first_cast + columns * rows

// Milliseconds since 1970.
type Stamp = Int where it > 0

// `named_at` is when the name was last given or removed. A tab may save long after that, so it's
// what tells which of two names stands. `steered_at` does the same for the heading.
//
// `serial` tells a voyage from any other that its delta has had. It starts from the clock, and goes
// up by one at each tearing up. A voyage that an older version of the page saved has none.
pub data Journal {
  number: terrain.Number,
  heading: F64 = 0.0,
  acts: List<Code> = [],
  name: Text? = none,
  named_at: Stamp? = none,
  serial: Int? = none,
  steered_at: Stamp? = none,
}

pub Journal is Json

pub fn Journal.of(number: terrain.Number, voyage: Voyage, heading: F64) -> Journal {
  claim result.number == number and result.acts.map(decode) == voyage.acts

  Journal { number, heading, acts: voyage.acts.map(encode) }
}

pub fn Journal.replay(self) -> Voyage {
  claim result.acts == @acts.map(decode)

  var voyage = Voyage(terrain.generate(@number))
  for code in @acts { _ = voyage.perform(decode(code)) }
  voyage
}

// The new name counts as later than the old one, even if the device's clock has been set back.
pub fn Journal.renamed(self, name: Text?, now: Int) -> Journal {
  claim identical(result, Journal { ..self, name, named_at: result.named_at })
  claim naming_of(result).1 >= now and naming_of(result).1 > naming_of(self).1

  Journal { ..self, name, named_at: max(now, (@named_at else 0) + 1) }
}

fn Journal.is_named_after(self, other: Journal) -> Bool {
  (@named_at else 0) > (other.named_at else 0)
}

// This journal, with whichever of the two names was given last.
pub fn Journal.with_latest_name(self, other: Journal) -> Journal {
  latest = if @is_named_after(other) { self } else { other }
  Journal { ..self, name: latest.name, named_at: latest.named_at }
}

// A name, and when it was given.
pub spec fn naming_of(journal: Journal) -> (Text?, Int) { (journal.name, journal.named_at else 0) }

// As with a name, the new heading counts as later than the old one.
pub fn Journal.steered(self, heading: F64, now: Int) -> Journal {
  claim identical(result, Journal { ..self, heading, steered_at: result.steered_at })
  claim steering_time(result) >= now and steering_time(result) > steering_time(self)

  Journal { ..self, heading, steered_at: max(now, (@steered_at else 0) + 1) }
}

// This journal, with the other's heading if that was set later.
fn Journal.with_latest_heading(self, other: Journal) -> Journal {
  latest = if (other.steered_at else 0) > (@steered_at else 0) { other } else { self }
  Journal { ..self, heading: latest.heading, steered_at: latest.steered_at }
}

pub spec fn steering_time(journal: Journal) -> Int { journal.steered_at else 0 }

fn encode(act: Act) -> Code {
  claim decode(result) == act

  match act {
    :wait(minutes) => -minutes
    :pole(direction) => Int(direction)
    :cast(cell) => first_cast + cell.y * columns + cell.x
  }
}

fn decode(code: Code) -> Act {
  if code < 0 { return :wait(-code) }
  if code < first_cast { return :pole(Direction.all[code]) }
  :cast(Cell { x: (code - first_cast) % columns, y: (code - first_cast) / columns })
}

// The journal of each delta that has been sailed or named, with the one that was last opened at the
// end.
pub data Shelf { journals: List<Journal> = [] }
pub Shelf is Json { is_saved = true }

pub fn Shelf.find(self, number: terrain.Number) -> Journal? {
  @journals.first_where(journal => journal.number == number)
}

// A delta that hasn't been sailed has an empty journal.
pub fn Shelf.journal_for(self, number: terrain.Number) -> Journal {
  @find(number) else Journal { number }
}

// The journal's first `saved` acts have been saved before. The rest go after what's on the shelf,
// which is more than those if another tab has sailed on. Of the two names, the later stands,
// and so does the later heading.
pub fn Shelf.put(edit self, journal: Journal, saved: Size) {
  require saved <= journal.acts.size

  // A save never takes back an act that was saved before, by this tab or by another, and adds each
  // new one once.
  spec expected = if old @find(journal.number) is some(before) {
    before.acts + journal.acts[saved..]
  } else {
    journal.acts
  }

  claim if expected.is_empty() and journal.named_at is none {
    identical(self, old self)
  } else {
    @journals.last() is some(after) and after.number == journal.number and after.acts == expected
  }

  // Every other chart stays just as it was, however many there are.
  claim every other in old @journals {
    if other.number != journal.number {
      any kept in @journals { identical(kept, other) }
    }
  }

  claim every number: terrain.Number {
    @journal_for(number).acts
      == if number == journal.number { expected } else { old @journal_for(number).acts }
  }

  // A name is only ever replaced by one that was given to the same chart, and later.
  claim every number: terrain.Number {
    before = naming_of(old @journal_for(number))
    is_later = number == journal.number and naming_of(journal).1 > before.1
    naming_of(@journal_for(number)) == if is_later { naming_of(journal) } else { before }
  }

  // The heading is this journal's, unless one that was set later is saved already.
  claim if not expected.is_empty() {
    before = old @journal_for(journal.number)
    latest = if steering_time(before) > steering_time(journal) { before } else { journal }
    after = @journal_for(journal.number)
    identical(after.heading, latest.heading) and after.steered_at == latest.steered_at
  }

  // Adding to a voyage never makes it another.
  claim every number: terrain.Number {
    if old @find(number) is some(before) { @journal_for(number).serial == before.serial }
  }

  (acts, serial) = if @find(journal.number) is some(before) {
    (before.acts + journal.acts[saved..], before.serial)
  } else {
    (journal.acts, journal.serial)
  }

  if acts.is_empty() and journal.named_at is none { return }
  known = @journal_for(journal.number)
  merged = Journal { ..journal, acts, serial }.with_latest_name(known).with_latest_heading(known)
  @journals.retain(other => other.number != journal.number)
  @journals.push(merged)
}

// Whether this is the voyage that was torn up, or has only been sailed on from it. If it has no
// serial, only its acts can tell.
fn Journal.continues(self, torn: Journal) -> Bool {
  @number == torn.number
    and (@serial is none or @serial == torn.serial)
    and @acts.starts_with(torn.acts)
}

// Only the acts that were torn up go, so any that another tab has saved since are kept. An empty
// journal is left, which tells a tab that still has the chart open not to put it back. The name
// and the heading are reset as they're changed, by `put`, so that any later ones are kept too.
pub fn Shelf.tear_up(edit self, torn: Journal) {
  claim @journals.size == old @journals.size
  claim every index, before in old @journals {
    after = @journals[index]
    is_torn = before.number == torn.number and not is_another_voyage(before, torn)
    if is_torn and not torn.acts.is_empty() and before.acts.starts_with(torn.acts) {
      after.number == before.number
        and after.acts == before.acts[torn.acts.size..]
        and is_another_voyage(after, torn)
    } else {
      identical(after, before)
    }
  }

  claim every number: terrain.Number {
    if number != torn.number or is_another_voyage(old @journal_for(number), torn) {
      @journal_for(number).acts == old @journal_for(number).acts
        and @journal_for(number).serial == old @journal_for(number).serial
    }
  }

  claim every number: terrain.Number {
    naming_of(@journal_for(number)) == naming_of(old @journal_for(number))
  }

  // Tearing up a blank chart ends no voyage.
  if torn.acts.is_empty() { return }
  serial = (torn.serial else 0) + 1
  for edit journal in @journals {
    if journal.continues(torn) {
      journal = Journal { ..journal, acts: copy journal.acts[torn.acts.size..], serial }
    }
  }
}

pub spec fn is_another_voyage(journal: Journal, torn: Journal) -> Bool {
  journal.serial is some(serial) and torn.serial != serial
}
