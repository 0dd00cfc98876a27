// A shelf as text. Each journal is read by itself, so that damage to one costs no other.
import json
import ./journal { Journal, Shelf }

// `is_damaged` says that the text has something in it that isn't on the shelf.
pub type Transcript {
  pub readonly text: Text,
  pub readonly shelf: Shelf,
  pub readonly is_damaged: Bool = false,
}

pub fn Transcript.of(shelf: Shelf) -> Transcript { Transcript { text: json.encode(shelf), shelf } }

// A journal has no braces inside it, so it can be found however broken the text around it is.
pub fn Transcript.read(text: Str) -> Transcript {
  var shelf = Shelf {}
  for part in text.split('{') {
    (fields, some(_)) = part.cut('}') else continue
    journal = json.try_decode<Journal>("\{{fields}}") else continue
    if shelf.find(journal.number) is none { shelf.journals.push(journal) }
  }

  Transcript { text, shelf, is_damaged: not spells(text, shelf) }
}

fn spells(text: Str, shelf: Shelf) -> Bool {
  (json.decode_saved<Shelf>(text) catch _ { return false }) == shelf
}
