import ./old_hand { explore }

test "a whole voyage is restored exactly" {
  trip = explore(2, 6)
  saved = json.encode(Journal.of(2, trip, 0.0))
  expect json.decode<Journal>(saved).replay() == trip
}

test "any list of acts can be replayed" (number: terrain.Number, acts: List<Code>) {
  expect Journal { number, acts }.replay().acts.map(encode) == acts
}

test "the shelf keeps one journal for each of the last twenty deltas that were sailed" {
  var shelf = Shelf {}
  for number in 1..=20 { shelf.put(Journal { number, acts: [0] }, 0) }
  shelf.put(Journal { number: 1, acts: [0, 0] }, 1)
  shelf.put(Journal { number: 21, acts: [0] }, 0)
  shelf.put(Journal { number: 22 }, 0)
  expect shelf.journals.size == 20 and shelf.journal_for(1).acts == [0, 0]
  expect shelf.journal_for(2).acts.is_empty() and shelf.journal_for(3).acts == [0]
}

test "a chart that's torn up makes room for another" {
  var shelf = Shelf { journals: List.filled_by(20, i => Journal { number: i + 1, acts: [0] }) }
  shelf.tear_up(Journal { number: 5, acts: [0] })
  shelf.put(Journal { number: 21, acts: [0] }, 0)
  expect shelf.journals.map(journal => Int(journal.number))
    == List.filled_by(21, i => i + 1).filter(number => number != 5)
  expect shelf.journals.all(journal => journal.acts == [0])
}
