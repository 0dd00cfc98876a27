import ./codes { Code }

type Delta = Int where 1 <= it <= 2
type Step = sail(Delta) | tear_up(Delta) | sail_elsewhere(Delta) | save
type Steps = List<Step> where it.size <= 40

test "every act is saved once, unless its chart was torn up afterward" (steps: Steps) {
  var shelf = Shelf {}, backlog = Backlog()
  var expected: List<List<Code>> = [[], []]

  // Each step's act is different from every other's.
  for act, step in steps + [:save] {
    match step {
      :sail(number) => {
        acts = backlog.applied_to(shelf).journal_for(number).acts
        backlog.put(Journal { number, acts: acts + [act] }, acts.size)
        expected[number - 1].push(act)
      }
      :tear_up(number) => {
        backlog.tear_up(shelf.journal_for(number), act)
        expected[number - 1].clear()
      }
      :sail_elsewhere(number) => {
        acts = shelf.journal_for(number).acts
        shelf.put(Journal { number, acts: acts + [act] }, acts.size)
        expected[number - 1].push(act)
      }
      :save => (shelf, backlog) = (backlog.applied_to(shelf), Backlog())
    }
  }

  for index, acts in expected { expect shelf.journal_for(index + 1).acts.sorted() == acts }
}

test "a tearing up that's saved late spares a new voyage that another tab has begun" {
  var backlog = Backlog()
  backlog.tear_up(Journal { number: 1, acts: [-60, 0] }, 5)
  begun = Shelf { journals: [Journal { number: 1, acts: [-60, 3, 3] }] }
  expect backlog.applied_to(begun).journals
    == [Journal { ..begun.journals[0], named_at: 5, steered_at: 5 }]
}

type Tab = Int where 0 <= it <= 2
type Deed = sail | rename(Text?) | tear_up | save
type Deeds = List<(Tab, Delta, Deed)> where it.size <= 40

test "the name last given stands, however late each of three tabs saves" (deeds: Deeds) {
  var shelf = Shelf {}, backlogs = List.filled(3, Backlog())
  var expected: List<Text?> = [none, none]

  // A tab sails with whichever name it last knew of.
  var known = List.filled(3, [Journal { number: 1 }, Journal { number: 2 }])
  for now, (tab, number, deed) in deeds + [(0, 1, :save), (1, 1, :save), (2, 1, :save)] {
    edit backlog = backlogs[tab]
    match deed {
      :sail => backlog.put(Journal { ..known[tab][number - 1], acts: [0] }, 0)
      :rename(name) => {
        backlog.rename(backlog.applied_to(shelf).journal_for(number), name, now + 1)
        known[tab][number - 1] = backlog.applied_to(shelf).journal_for(number)
        expected[number - 1] = name
      }
      :tear_up => {
        backlog.tear_up(shelf.journal_for(number), now + 1)
        expected[number - 1] = none
      }
      :save => {
        shelf = backlog.applied_to(shelf)
        backlog = Backlog()
      }
    }
  }

  for index, name in expected { expect shelf.journal_for(index + 1).name == name }
}

test "a chart can be renamed and torn up after the clock has been set back" {
  var shelf = Shelf { journals: [Journal { number: 1, name: "Mud", named_at: 9000 }] }
  var backlog = Backlog()
  backlog.rename(shelf.journal_for(1), "Silt", 5)
  shelf = backlog.applied_to(shelf)
  expect shelf.journal_for(1).name == "Silt"
  backlog.tear_up(shelf.journal_for(1), 5)
  expect backlog.applied_to(shelf).journal_for(1).name is none
}

type Move = sail | tear_up | save | sail_and_save | tear_up_and_save
type Moves = List<(Tab, Move)> where it.size <= 40

// What a tab hasn't saved. `torn` is which voyage it tore up, and how many saved acts that had.
data Unsaved { torn: (Int, Int)? = none, acts: Int = 0 }

// Every act is the same here, and the clock may stand still or run back, so neither tells one
// voyage from another.
test "a saved act is lost only when its own voyage is torn up" (moves: Moves) {
  pace = each(1, 0, -1)
  var shelf = Shelf {}, backlogs = List.filled(3, Backlog())
  var voyage = 0, saved = 0, unsaved = List.filled(3, Unsaved {})
  for step, (tab, move) in moves + [(0, :save), (1, :save), (2, :save)] {
    if move is :sail | :sail_and_save {
      known = backlogs[tab].applied_to(shelf).journal_for(1)
      backlogs[tab].put(Journal { ..known, acts: known.acts + [0] }, known.acts.size)
      unsaved[tab].acts += 1
    }

    if move is :tear_up | :tear_up_and_save {
      backlogs[tab].tear_up(shelf.journal_for(1), 1000 + pace * step)
      unsaved[tab] = Unsaved { torn: (voyage, saved) }
    }

    if move is :sail | :tear_up { continue }
    (shelf, backlogs[tab]) = (backlogs[tab].applied_to(shelf), Backlog())

    // Tearing up a blank chart ends no voyage.
    if unsaved[tab].torn is some((torn, acts)) and torn == voyage and acts > 0 {
      (voyage, saved) = (voyage + 1, saved - acts)
    }

    saved += replace(edit unsaved[tab], Unsaved {}).acts
    expect shelf.journal_for(1).acts.size == saved
  }
}
