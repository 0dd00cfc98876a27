import ./journal { Code }

type Delta = Int where 1 <= it <= 2
type Step = sail(Delta) | tear_up(Delta) | sail_elsewhere(Delta) | save
type Steps = List<Step> where it.size <= 40

test "every act is saved once, unless its chart was torn up afterward" (steps: Steps) {
  var shelf = Shelf {}, backlog = Backlog()
  var expected: List<List<Code>> = [[], []]

  // Each step's act is different from every other's.
  for act, step in steps + [:save] {
    match step {
      :sail(number) => {
        acts = backlog.applied_to(shelf).journal_for(number).acts
        backlog.sail(Journal { number, acts: acts + [act] }, acts.size)
        expected[number - 1].push(act)
      }
      :tear_up(number) => {
        backlog.tear_up(shelf.journal_for(number))
        expected[number - 1].clear()
      }
      :sail_elsewhere(number) => {
        acts = shelf.journal_for(number).acts
        shelf.put(Journal { number, acts: acts + [act] }, acts.size)
        expected[number - 1].push(act)
      }
      :save => (shelf, backlog) = (backlog.applied_to(shelf), Backlog())
    }
  }

  for index, acts in expected { expect shelf.journal_for(index + 1).acts.sorted() == acts }
}

test "a tearing up that's saved late spares a new voyage that another tab has begun" {
  var backlog = Backlog()
  backlog.tear_up(Journal { number: 1, acts: [-60, 0] })
  begun = Shelf { journals: [Journal { number: 1, acts: [-60, 3, 3] }] }
  expect backlog.applied_to(begun) == begun
}
