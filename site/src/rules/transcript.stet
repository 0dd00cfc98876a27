// A shelf as text. Each journal is read by itself, so that damage to one costs no other.
//
// Reading or writing a hundred journals takes several frames. So a transcript is made with the help
// of an earlier one, and only the journals that differ are read or written.
import json
import ./journal { Journal }
import ./shelf { Shelf }
import ./terrain { Number }

data Entry { journal: Journal, text: Text }
type Entries = Map<Number, Frozen<Entry>>

// `is_damaged` says that the text has something in it that isn't on the shelf.
pub type Transcript {
  pub readonly text: Text,
  entries: Entries,
  pub readonly is_damaged: Bool = false,
}

pub fn Transcript.new() -> Transcript { Transcript { text: joined(Map()), entries: Map() } }

pub fn Transcript.shelf(self) -> Shelf { shelf_from(@entries) }

pub fn Transcript.of(shelf: Shelf, earlier: Transcript) -> Transcript {
  var entries: Entries = Map()
  for journal in shelf.journals {
    if earlier.entries.get(journal.number) is some(known) and known.journal == journal {
      entries[journal.number] = known
    } else {
      entries[journal.number] = written_entry(journal)
    }
  }

  Transcript { text: joined(entries), entries }
}

// A journal has no braces inside it, so it can be found however broken the text around it is.
pub fn Transcript.read(text: Str, earlier: Transcript) -> Transcript {
  known = earlier.entries.values()
  var entries: Entries = Map()
  for part in text.split('{') {
    (fields, some(_)) = part.cut('}') else continue
    found = "\{{fields}}"
    entry = known.first_where(other => other.text == found) else read_entry(found) else continue
    if not entries.has(entry.journal.number) { entries[entry.journal.number] = entry }
  }

  is_whole = text == joined(entries) or spells(text, shelf_from(entries))
  Transcript { text, entries, is_damaged: not is_whole }
}

// What's left of a text without the journals that this transcript has, letter for letter.
pub fn Transcript.remainder_of(self, text: Str) -> Text {
  known = Set.of(@entries.map((_, entry) => copy entry.text))
  (before, _) = text.cut('{')
  var remainder: Text = before
  for part in text.split('{').list()[1..] {
    if part.cut('}') is (fields, some(after)) and known.has("\{{fields}}") {
      remainder.add(after.strip_prefix(",") else after)
    } else {
      remainder.add("\{{part}")
    }
  }

  remainder
}

// Any braces in the name are written as JSON's escapes.
fn written_entry(journal: Journal) -> Frozen<Entry> {
  text = json.encode(journal)
  fields = text[1..text.size - 1].replace("\{", `\u007b`).replace("}", `\u007d`)
  Frozen.of(Entry { journal, text: "\{{fields}}" })
}

// A field that isn't known is left out, so the text then counts as damaged.
fn read_entry(text: Str) -> Frozen<Entry>? {
  journal = json.decode_saved<Journal>(text) catch _ {
    return written_entry(try json.try_decode<Journal>(text))
  }

  Frozen.of(Entry { journal, text })
}

fn shelf_from(entries: Entries) -> Shelf {
  Shelf { journals: entries.map((_, entry) => copy entry.journal) }
}

fn joined(entries: Entries) -> Text {
  `{"journals":[` + entries.map((_, entry) => entry.text[..]).join(",") + "]}"
}

fn spells(text: Str, shelf: Shelf) -> Bool {
  (json.decode_saved<Shelf>(text) catch _ { return false }) == shelf
}
