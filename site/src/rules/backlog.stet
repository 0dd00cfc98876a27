// What one tab has done that isn't saved yet. It's kept as changes, and not as a shelf, so that it
// can be added to whatever other tabs have saved by the time that there's room.
import ./journal { Journal, naming_of }
import ./setting { Setting }
import ./shelf { Shelf, is_another_voyage }
import ./terrain { Number }

// Each change is one call of the Shelf's method of that name.
type Change = put(Update) | tear_up(Journal)
data Update { journal: Journal, saved: Size } where saved <= journal.acts.size

table Change.number(self) -> Int {
  :put(update)   => update.journal.number
  :tear_up(torn) => torn.number
}

pub type Backlog { changes: List<Change> }

pub fn Backlog.new() -> Backlog { Backlog { changes: [] } }

pub fn Backlog.is_empty(self) -> Bool { @changes.is_empty() }

// Saves whatever is new in a journal, which may be acts, a heading or a name. Its first `saved`
// acts are on the shelf already, or in this backlog.
pub fn Backlog.put(edit self, journal: Journal, saved: Size) {
  require saved <= journal.acts.size

  // A name that's waiting to be saved gives way only to a later one.
  claim every number: Number {
    every earlier in old @changes {
      if naming_in(earlier, number) is some(waiting) {
        any change in @changes {
          naming_in(change, number) is some(now) and (now == waiting or now.set_at > waiting.set_at)
        }
      }
    }
  }

  // However long the storage stays full, all that's done in a row to one chart is one change.
  if @changes.last() is some(:put(earlier)) and earlier.journal.number == journal.number {
    // Sailing sets the heading afresh, so the newer journal's is the one to save. It doesn't set
    // the name, which is only what the tab last knew, so that mustn't push out one that's waiting.
    naming = earlier.journal.naming().or_later(journal.naming())
    acts = earlier.journal.acts + journal.acts[saved..]
    longer = Journal { ..journal, acts }.with_naming(naming)
    @changes[@changes.size - 1] = :put(Update { journal: longer, saved: earlier.saved })
  } else {
    @changes.push(:put(Update { journal, saved }))
  }
}

// Makes this the chart that was last opened. All its acts are on the shelf already, or in this
// backlog.
pub fn Backlog.reopen(edit self, journal: Journal) { @put(journal, journal.acts.size) }

// Here too, none of the journal's acts is new.
pub fn Backlog.rename(edit self, journal: Journal, name: Text?, now: Int) {
  @put(journal.renamed(name, now), journal.acts.size)
}

// `torn` is the chart as it's saved now. Its acts that haven't been saved never will be.
pub fn Backlog.tear_up(edit self, torn: Journal, now: Int) {
  @changes.retain(change => change.number() != torn.number)
  @changes.push(:tear_up(torn))
  @put(torn.started_again(now), 0)
}

pub fn Backlog.applied_to(self, take shelf: Shelf) -> Shelf {
  // A voyage that this tab hasn't torn up keeps every act, whoever saved it, and even if the tab
  // tore up an earlier one in the same delta.
  claim every number: Number { is_spared(number, @changes, old shelf, result) }
  claim every number: Number { has_last_name(number, @changes, old shelf, result) }
  claim if @changes.all(change => has_no_new_acts(change, old shelf)) {
    every number: Number {
      result.journal_for(number).acts == old shelf.journal_for(number).acts
    }
  }

  for change in @changes {
    match change {
      :put(update) => shelf.put(update.journal, update.saved)
      :tear_up(torn) => shelf.tear_up(torn)
    }
  }

  shelf
}

spec fn is_spared(number: Number, changes: [Change], before: Shelf, after: Shelf) -> Bool {
  (was, now) = (before.journal_for(number), after.journal_for(number))
  is_torn = changes.any(change => {
    change is :tear_up(torn) and torn.number == number and not is_another_voyage(was, torn)
  })

  is_torn or (now.acts.starts_with(was.acts) and (was.serial is none or now.serial == was.serial))
}

spec fn has_no_new_acts(change: Change, shelf: Shelf) -> Bool {
  change is :put(update)
    and update.saved == update.journal.acts.size
    and update.journal.acts == shelf.journal_for(update.journal.number).acts
}

// Of the name that was on the shelf and those that were waiting, the chart has the one given last.
spec fn has_last_name(number: Number, changes: [Change], before: Shelf, after: Shelf) -> Bool {
  (was, now) = (naming_of(before.journal_for(number)), naming_of(after.journal_for(number)))
  is_one_of_them = now == was or changes.any(change => naming_in(change, number) == now)
  is_one_of_them
    and (now == was or now.set_at > was.set_at)
    and changes.all(change => if naming_in(change, number) is some(waiting) {
      waiting.set_at <= now.set_at
    } else {
      true
    })
}

spec fn naming_in(change: Change, number: Number) -> Setting<Text?>? {
  if change is :put(update) and update.journal.number == number {
    naming_of(update.journal)
  } else {
    none
  }
}

pub proof fn naming_changes_only_the_name(shelf: Shelf, number: Number, name: Text?, now: Int) {
  spec after = saved_after_naming(shelf, number, name, now)
  claim every other: Number {
    after.journal_for(other).acts == shelf.journal_for(other).acts
  }

  claim every other: Number {
    after.journal_for(other).name
      == if other == number { name } else { shelf.journal_for(other).name }
  }
}

fn saved_after_naming(shelf: Shelf, number: Number, name: Text?, now: Int) -> Shelf {
  var backlog = Backlog()
  backlog.rename(shelf.journal_for(number), name, now)
  backlog.applied_to(shelf)
}

pub proof fn tearing_up_removes_the_name(shelf: Shelf, number: Number, now: Int) {
  claim saved_after_tearing_up(shelf, number, now).journal_for(number).name is none
}

fn saved_after_tearing_up(shelf: Shelf, number: Number, now: Int) -> Shelf {
  var backlog = Backlog()
  backlog.tear_up(shelf.journal_for(number), now)
  backlog.applied_to(shelf)
}
