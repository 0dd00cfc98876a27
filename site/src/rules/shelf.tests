test "the shelf keeps one journal for each delta that was sailed, with the latest last" {
  var shelf = Shelf {}
  for number in 1..=998 { shelf.put(Journal { number, acts: [0] }, 0) }
  shelf.put(Journal { number: 1, acts: [0, 0] }, 1)
  shelf.put(Journal { number: 999 }, 0)
  expect shelf.journals
    == List.filled_by(997, i => Journal { number: i + 2, acts: [0] })
      + [Journal { number: 1, acts: [0, 0] }]
}

test "a chart that's torn up stays so, and the others are left" {
  var shelf = Shelf { journals: List.filled_by(20, i => Journal { number: i + 1, acts: [0] }) }
  shelf.tear_up(Journal { number: 5, acts: [0] })
  shelf.put(Journal { number: 21, acts: [0] }, 0)
  for number in 1..=21 {
    expect shelf.journal_for(number).acts == if number == 5 { [] } else { [0] }
  }

  // This tab hadn't heard, and sailed on.
  shelf.put(Journal { number: 5, acts: [0, 1] }, 1)
  expect shelf.journal_for(5).acts == [1]
}

test "of two that were set at the same time, the saved name stands, and the new heading" {
  at = each(none, some(5))
  saved = Journal { number: 1, heading: 1.0, acts: [0], name: "Mud", named_at: at, steered_at: at }
  var shelf = Shelf { journals: [saved] }
  shelf.put(Journal { ..saved, heading: 2.0, name: "Silt" }, 1)
  expect shelf.journals == [Journal { ..saved, heading: 2.0 }]
}
