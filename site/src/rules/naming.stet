// What a chart may be called, and the list of those that have a name.
import unicode
import ./shelf { Shelf }
import ./terrain { Number }

pub const longest = 30

pub data TooLong { characters: Int }

// A blank gives no name. A letter with its accents is one character, and so is an emoji.
pub fn read_name(typed: Str) -> Text? {
  claim fails == (unicode.grapheme_count(unicode.trim(typed)) > 30)
  claim if succeeds {
    result != some("") and (result else "") == unicode.trim(typed)
  }

  name = unicode.trim(typed)
  characters = unicode.grapheme_count(name)
  if characters > longest { fail TooLong { characters } }
  if name.is_empty() { none } else { name }
}

pub data NamedChart { key number: Number, name: Text }

pub fn named_charts(shelf: Shelf) -> List<NamedChart> {
  claim every index in 1..result.size { result[index - 1].number <= result[index].number }
  claim result.size == shelf.journals.count(journal => journal.name is not none)
  claim every journal in shelf.journals {
    if journal.name is some(name) { result.has(NamedChart { number: journal.number, name }) }
  }

  claim every chart in result {
    any journal in shelf.journals {
      journal.number == chart.number and journal.name == chart.name
    }
  }

  shelf.journals
    .filter_map(journal => NamedChart { number: journal.number, name: try journal.name })
    .sorted_by(chart => chart.number)
}
