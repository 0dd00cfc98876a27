import ./codes { Code }

type Voyages = List<List<Code>> where it.size <= 6

fn shelf_of(voyages: Voyages) -> Shelf {
  Shelf {
    journals: List.filled_by(voyages.size, i => Journal {
      number: i + 1,
      heading: -0.5,
      acts: voyages[i],
    }),
  }
}

test "a shelf reads back whole, whatever came before it" (before: Voyages, voyages: Voyages) {
  shelf = shelf_of(voyages)
  earlier = Transcript.of(each(shelf_of(before), shelf), Transcript())
  written = Transcript.of(shelf, earlier)
  expect written.text == json.encode(shelf) and written.shelf() == shelf
  for text in [copy written.text, json.pretty(written.text)] {
    read = Transcript.read(text, earlier)
    expect read.shelf() == shelf and not read.is_damaged
  }
}

test "damage anywhere in the text costs only the journals that it touches" {
  shelf = shelf_of([[-60], [0, 1], [12828]])
  text = json.encode(shelf)
  earlier = each(Transcript(), Transcript.of(shelf, Transcript()))
  for from in 0..text.size {
    for to in from..=text.size {
      for stain in ["", "\{", "}", "\"", "?"] {
        damaged = "{text[..from]}{stain}{text[to..]}"
        read = Transcript.read(damaged, earlier)
        for journal in shelf.journals {
          written = json.encode(journal)
          start = text.find_bytes(written) else panic("a journal wasn't written")
          if to <= start or start + written.size <= from {
            expect read.shelf().journals.has(journal)
          }
        }

        if json.try_decode<Shelf>(damaged) is none { expect read.is_damaged }

        // Each piece of the text is either on the shelf or in the remainder, and not in both.
        remainder = read.remainder_of(damaged)
        kept = read.shelf().journals.map(journal => json.encode(journal))
        expect not kept.any(written => remainder.contains(written))
        for part in damaged.split('{') {
          (fields, _) = part.cut('}')
          expect remainder.contains(fields)
            or read.entries.any((_, entry) => entry.text == "\{{fields}}")
        }
      }
    }
  }
}

fn expect_to_read_back(name: Str) {
  shelf = Shelf {
    journals: [Journal { number: 1, name, named_at: 5 }, Journal { number: 2, acts: [0] }],
  }

  text = Transcript.of(shelf, Transcript()).text
  read = Transcript.read(text, Transcript())
  expect read.shelf() == shelf and not read.is_damaged and json.decode<Shelf>(text) == shelf
}

test "any name reads back" (name: Text) { expect_to_read_back(name) }

test "a name that looks like the text around it reads back" {
  pieces = ["", "\{", "}", "\\", "\"", `\u007b`, `{"number":2}`, "É🦆"]
  for first in pieces {
    for second in pieces { expect_to_read_back("{first}{second}") }
  }
}

test "a voyage that was saved before there were names is unnamed, and is written as it was" {
  text = `{"journals":[{"number":1,"heading":0.5,"acts":[-60]}]}`
  read = Transcript.read(text, Transcript())
  expect read.shelf().journal_for(1).name is none and not read.is_damaged
  expect Transcript.of(read.shelf(), Transcript()).text == text
}

test "the remainder has a spoiled journal, a second one for a delta, and one with a strange field" {
  unread = `{"number":2,"acts":[x]},{"number":1,"acts":[3]},{"number":4,"acts":[0],"mud":1}`
  text = `{"journals":[{"number":1,"acts":[0]},{"number":3,"acts":[1]},` + unread + "]}"
  read = Transcript.read(text, Transcript())
  expect read.remainder_of(text) == `{"journals":[` + unread + "]}"
  expect read.remainder_of("") == "" and read.remainder_of("mud") == "mud"
}
