// All the saved voyages, and the two changes that a save can make to them.
import json { Json }
import ./journal { Journal, naming_of, steering_of }
import ./terrain

// The journal of each delta that has been sailed or named, with the one that was last opened at the
// end.
pub data Shelf { journals: List<Journal> = [] }
pub Shelf is Json { is_saved = true }

pub fn Shelf.find(self, number: terrain.Number) -> Journal? {
  @journals.first_where(journal => journal.number == number)
}

// A delta that hasn't been sailed has an empty journal.
pub fn Shelf.journal_for(self, number: terrain.Number) -> Journal {
  @find(number) else Journal { number }
}

// The journal's first `saved` acts have been saved before. The rest go after what's on the shelf,
// which is more than those if another tab has sailed on. Of the two names, the later stands,
// and so does the later heading.
pub fn Shelf.put(edit self, journal: Journal, saved: Size) {
  require saved <= journal.acts.size

  // A save never takes back an act that was saved before, by this tab or by another, and adds each
  // new one once.
  spec expected = if old @find(journal.number) is some(before) {
    before.acts + journal.acts[saved..]
  } else {
    journal.acts
  }

  claim if expected.is_empty() and journal.named_at is none {
    identical(self, old self)
  } else {
    @journals.last() is some(after) and after.number == journal.number and after.acts == expected
  }

  // Every other chart stays just as it was, however many there are.
  claim every other in old @journals {
    if other.number != journal.number {
      any kept in @journals { identical(kept, other) }
    }
  }

  claim every number: terrain.Number {
    @journal_for(number).acts
      == if number == journal.number { expected } else { old @journal_for(number).acts }
  }

  // A name is only ever replaced by one that was given to the same chart, and later.
  claim every number: terrain.Number {
    before = naming_of(old @journal_for(number))
    is_later = number == journal.number and naming_of(journal).set_at > before.set_at
    naming_of(@journal_for(number)) == if is_later { naming_of(journal) } else { before }
  }

  // The heading is this journal's, unless one that was set later is saved already.
  claim if not expected.is_empty() {
    before = old @journal_for(journal.number)
    latest = if steering_of(before).set_at > steering_of(journal).set_at { before } else { journal }
    after = @journal_for(journal.number)
    identical(after.heading, latest.heading) and after.steered_at == latest.steered_at
  }

  // Adding to a voyage never makes it another.
  claim every number: terrain.Number {
    if old @find(number) is some(before) { @journal_for(number).serial == before.serial }
  }

  (acts, serial) = if @find(journal.number) is some(before) {
    (before.acts + journal.acts[saved..], before.serial)
  } else {
    (journal.acts, journal.serial)
  }

  if acts.is_empty() and journal.named_at is none { return }
  known = @journal_for(journal.number)

  // Every save carries its tab's name along, so if that won a tie, two tabs could swap it back and
  // forth. A heading has to win one, since an old voyage's has no time, just as a blank journal's.
  naming = known.naming().or_later(journal.naming())
  steering = journal.steering().or_later(known.steering())
  merged = Journal { ..journal, acts, serial }.with_naming(naming).with_steering(steering)
  @journals.retain(other => other.number != journal.number)
  @journals.push(merged)
}

// Only the acts that were torn up go, so any that another tab has saved since are kept. An empty
// journal is left, which tells a tab that still has the chart open not to put it back. The name
// and the heading are reset as they're changed, by `put`, so that any later ones are kept too.
pub fn Shelf.tear_up(edit self, torn: Journal) {
  claim @journals.size == old @journals.size
  claim every index, before in old @journals {
    after = @journals[index]
    is_torn = before.number == torn.number and not is_another_voyage(before, torn)
    if is_torn and not torn.acts.is_empty() and before.acts.starts_with(torn.acts) {
      after.number == before.number
        and after.acts == before.acts[torn.acts.size..]
        and is_another_voyage(after, torn)
    } else {
      identical(after, before)
    }
  }

  claim every number: terrain.Number {
    if number != torn.number or is_another_voyage(old @journal_for(number), torn) {
      @journal_for(number).acts == old @journal_for(number).acts
        and @journal_for(number).serial == old @journal_for(number).serial
    }
  }

  claim every number: terrain.Number {
    naming_of(@journal_for(number)) == naming_of(old @journal_for(number))
  }

  // Tearing up a blank chart ends no voyage.
  if torn.acts.is_empty() { return }
  serial = (torn.serial else 0) + 1
  for edit journal in @journals {
    if journal.continues(torn) {
      journal = Journal { ..journal, acts: copy journal.acts[torn.acts.size..], serial }
    }
  }
}

pub spec fn is_another_voyage(journal: Journal, torn: Journal) -> Bool {
  journal.serial is some(serial) and torn.serial != serial
}
