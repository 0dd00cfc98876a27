// A voyage is saved as the list of what was done, and restored by doing it all again. So a restored
// voyage keeps every rule, whatever has happened to the saved text.
import json { Json }
import ./codes { Code, decode, encode }
import ./setting { Setting }
import ./terrain
import ./voyage { Voyage }

// Milliseconds since 1970.
type Stamp = Int where it > 0

// These are the fields of the saved text, in its order. `name` and `named_at` make one Setting, and
// `heading` and `steered_at` make another. Removing a name sets it too.
//
// `serial` tells a voyage from any other that its delta has had. It starts from the clock, and goes
// up by one at each tearing up. A voyage that an older version of the page saved has none.
pub data Journal {
  number: terrain.Number,
  heading: F64 = 0.0,
  acts: List<Code> = [],
  name: Text? = none,
  named_at: Stamp? = none,
  serial: Int? = none,
  steered_at: Stamp? = none,
}

pub Journal is Json

pub fn Journal.with_acts_of(self, voyage: Voyage) -> Journal {
  claim result.number == @number and result.acts.map(decode) == voyage.acts

  Journal { ..self, acts: voyage.acts.map(encode) }
}

pub fn Journal.replay(self) -> Voyage {
  claim result.acts == @acts.map(decode)

  var voyage = Voyage(terrain.generate(@number))
  for code in @acts { _ = voyage.perform(decode(code)) }
  voyage
}

// Whether this is the voyage that was torn up, or has only been sailed on from it. If it has no
// serial, only its acts can tell.
pub fn Journal.continues(self, torn: Journal) -> Bool {
  @number == torn.number
    and (@serial is none or @serial == torn.serial)
    and @acts.starts_with(torn.acts)
}

pub fn Journal.naming(self) -> Setting<Text?> { Setting { value: @name, set_at: @named_at else 0 } }

pub fn Journal.steering(self) -> Setting<F64> {
  Setting { value: @heading, set_at: @steered_at else 0 }
}

pub fn Journal.with_naming(take self, naming: Setting<Text?>) -> Journal {
  Journal { ..self, name: naming.value, named_at: Stamp.of(naming.set_at) }
}

pub fn Journal.with_steering(take self, steering: Setting<F64>) -> Journal {
  Journal { ..self, heading: steering.value, steered_at: Stamp.of(steering.set_at) }
}

pub fn Journal.renamed(self, name: Text?, now: Int) -> Journal {
  claim identical(result, Journal { ..self, name, named_at: result.named_at })
  claim naming_of(result).set_at >= now and naming_of(result).set_at > naming_of(self).set_at

  @with_naming(@naming().changed_to(name, now))
}

pub fn Journal.steered(self, heading: F64, now: Int) -> Journal {
  claim identical(result, Journal { ..self, heading, steered_at: result.steered_at })
  claim steering_of(result).set_at >= now and steering_of(result).set_at > steering_of(self).set_at

  @with_steering(@steering().changed_to(heading, now))
}

// The blank chart that takes this one's place, with the boat facing north. Even an unnamed chart
// has its name removed, since another tab may have given it one that isn't saved yet. The serial
// counts only if the shelf has no journal for this delta when it's saved.
pub fn Journal.started_again(self, now: Int) -> Journal {
  blank = Journal { ..self, acts: [], serial: now }
  blank.steered(0.0, now).renamed(none, now)
}

// The claims read the saved fields by these two, so that a slip in the methods above can't hide.
pub spec fn naming_of(journal: Journal) -> Setting<Text?> {
  Setting { value: journal.name, set_at: journal.named_at else 0 }
}

pub spec fn steering_of(journal: Journal) -> Setting<F64> {
  Setting { value: journal.heading, set_at: journal.steered_at else 0 }
}
