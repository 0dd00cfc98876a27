// What a chart may be called, and the list of those that have a name.
import unicode
import ./journal { Shelf }
import ./terrain { Number }

pub const longest = 30

pub data TooLong { characters: Int }

// A blank gives no name. A letter with its accents is one character, and so is an emoji.
pub fn read_name(typed: Str) -> Text? {
  name = unicode.trim(typed)
  characters = unicode.grapheme_count(name)
  if characters > longest { fail TooLong { characters } }
  if name.is_empty() { none } else { name }
}

pub data NamedChart { key number: Number, name: Text }

pub fn named_charts(shelf: Shelf) -> List<NamedChart> {
  shelf.journals
    .filter_map(journal => NamedChart { number: journal.number, name: try journal.name })
    .sorted_by(chart => chart.number)
}
