// A voyage is saved as the list of what was done, and restored by doing it all again. So a restored
// voyage keeps every rule, whatever has happened to the saved text.
import json { Json }
import ./codes { Code, decode, encode }
import ./terrain
import ./voyage { Voyage }

// Milliseconds since 1970.
type Stamp = Int where it > 0

// `named_at` is when the name was last given or removed. A tab may save long after that, so it's
// what tells which of two names stands. `steered_at` does the same for the heading.
//
// `serial` tells a voyage from any other that its delta has had. It starts from the clock, and goes
// up by one at each tearing up. A voyage that an older version of the page saved has none.
pub data Journal {
  number: terrain.Number,
  heading: F64 = 0.0,
  acts: List<Code> = [],
  name: Text? = none,
  named_at: Stamp? = none,
  serial: Int? = none,
  steered_at: Stamp? = none,
}

pub Journal is Json

pub fn Journal.of(number: terrain.Number, voyage: Voyage, heading: F64) -> Journal {
  claim result.number == number and result.acts.map(decode) == voyage.acts

  Journal { number, heading, acts: voyage.acts.map(encode) }
}

pub fn Journal.replay(self) -> Voyage {
  claim result.acts == @acts.map(decode)

  var voyage = Voyage(terrain.generate(@number))
  for code in @acts { _ = voyage.perform(decode(code)) }
  voyage
}

// Whether this is the voyage that was torn up, or has only been sailed on from it. If it has no
// serial, only its acts can tell.
pub fn Journal.continues(self, torn: Journal) -> Bool {
  @number == torn.number
    and (@serial is none or @serial == torn.serial)
    and @acts.starts_with(torn.acts)
}

// The new name counts as later than the old one, even if the device's clock has been set back.
pub fn Journal.renamed(self, name: Text?, now: Int) -> Journal {
  claim identical(result, Journal { ..self, name, named_at: result.named_at })
  claim naming_of(result).1 >= now and naming_of(result).1 > naming_of(self).1

  Journal { ..self, name, named_at: max(now, (@named_at else 0) + 1) }
}

fn Journal.is_named_after(self, other: Journal) -> Bool {
  (@named_at else 0) > (other.named_at else 0)
}

// This journal, with whichever of the two names was given last.
pub fn Journal.with_latest_name(self, other: Journal) -> Journal {
  latest = if @is_named_after(other) { self } else { other }
  Journal { ..self, name: latest.name, named_at: latest.named_at }
}

// A name, and when it was given.
pub spec fn naming_of(journal: Journal) -> (Text?, Int) { (journal.name, journal.named_at else 0) }

// As with a name, the new heading counts as later than the old one.
pub fn Journal.steered(self, heading: F64, now: Int) -> Journal {
  claim identical(result, Journal { ..self, heading, steered_at: result.steered_at })
  claim steering_time(result) >= now and steering_time(result) > steering_time(self)

  Journal { ..self, heading, steered_at: max(now, (@steered_at else 0) + 1) }
}

// This journal, with the other's heading if that was set later.
pub fn Journal.with_latest_heading(self, other: Journal) -> Journal {
  latest = if (other.steered_at else 0) > (@steered_at else 0) { other } else { self }
  Journal { ..self, heading: latest.heading, steered_at: latest.steered_at }
}

pub spec fn steering_time(journal: Journal) -> Int { journal.steered_at else 0 }
