// What one tab has done that isn't saved yet. It's kept as changes, and not as a shelf, so that it
// can be added to whatever other tabs have saved by the time that there's room.
import ./journal { Journal, Shelf }
import ./terrain { Number }

data Sailing { journal: Journal, saved: Size } where saved <= journal.acts.size
type Change = sail(Sailing) | tear_up(Journal)

table Change.number(self) -> Int {
  :sail(sailing) => sailing.journal.number
  :tear_up(torn) => torn.number
}

pub type Backlog { changes: List<Change> }

pub fn Backlog.new() -> Backlog { Backlog { changes: [] } }

pub fn Backlog.is_empty(self) -> Bool { @changes.is_empty() }

// The journal's first `saved` acts are on the shelf already, or in this backlog.
pub fn Backlog.sail(edit self, journal: Journal, saved: Size) {
  require saved <= journal.acts.size

  // However long the storage stays full, a stretch of sailing is one change.
  if @changes.last() is some(:sail(earlier)) and earlier.journal.number == journal.number {
    longer = Journal {
      ..journal,
      acts: earlier.journal.acts + journal.acts[saved..],
    }.with_latest_name(earlier.journal)

    @changes[@changes.size - 1] = :sail(Sailing { journal: longer, saved: earlier.saved })
  } else {
    @changes.push(:sail(Sailing { journal, saved }))
  }
}

// All the journal's acts are on the shelf already, or in this backlog.
pub fn Backlog.rename(edit self, journal: Journal, name: Text?, now: Int) {
  @sail(journal.renamed(name, now), journal.acts.size)
}

// `torn` is the chart as it's saved now. Its acts that haven't been saved never will be. Even an
// unnamed chart has its name removed, since another tab may have given it one that isn't saved yet.
pub fn Backlog.tear_up(edit self, torn: Journal, now: Int) {
  @changes.retain(change => change.number() != torn.number)
  @changes.push(:tear_up(torn))
  @rename(Journal { ..torn, heading: 0.0, acts: [] }, none, now)
}

pub fn Backlog.applied_to(self, take shelf: Shelf) -> Shelf {
  // A chart that this tab hasn't torn up keeps every act, whoever saved it.
  claim every number: Number { is_spared(number, @changes, old shelf, result) }

  for change in @changes {
    match change {
      :sail(sailing) => shelf.put(sailing.journal, sailing.saved)
      :tear_up(torn) => shelf.tear_up(torn)
    }
  }

  shelf
}

spec fn is_spared(number: Number, changes: [Change], before: Shelf, after: Shelf) -> Bool {
  changes.any(change => change is :tear_up(torn) and torn.number == number)
    or after.journal_for(number).acts.starts_with(before.journal_for(number).acts)
}
