// A voyage through a delta. Time passes only when the boatman does something, or chooses to wait.
import ./bed { floats, is_route }
import ./chart { Chart, Figure, Sounding }
import ./delta { Delta, Place }
import ./grid { Cell, Direction, Grid, mark_around }
import ./proven { Proven }
import ./tide { Minute }

pub const first_minute = 7 * 60

// How far the line can be thrown and the reeds can be sketched, in boat lengths.
pub const longest_cast = 7
const sight = 12

pub const minutes_to_pole = 1
pub const minutes_to_cast = 2
pub const minutes_to_shove_off = 15

pub type Pause = Int where 1 <= it <= tide.period

pub type Act = pole(Direction) | cast(Cell) | wait(Pause)

pub type Outcome =
  | moved
  | grounded  // The next cell was too shallow.
  | stranded  // The ebb has left the boat's own cell too shallow.
  | at_edge
  | sounded(Sounding)
  | dry
  | too_far
  | waited

pub data Grounding { cell: Cell, minute: Minute }

// `place` is an index in the delta's places.
pub data Arrival { place: Size, minute: Minute }

pub type Voyage {
  pub readonly delta: Frozen<Delta>,
  pub readonly minute: Minute = first_minute,
  pub readonly boat: Cell,
  pub readonly track: List<Cell>,
  pub readonly log: List<Sounding> = [],
  pub readonly chart: Chart,
  pub readonly proven: Proven,
  internal readonly sighted: Grid<Bool>,
  pub readonly groundings: List<Grounding> = [],
  pub readonly arrivals: List<Arrival> = [],
  pub readonly acts: List<Act> = [],
}
  // Every reading is on the chart, less the tide at that moment, and the chart has no other figure.
  claim every entry in @log {
    any figure in @chart.figures {
      figure.cell == entry.cell and figure.depth == entry.reading - tide.height(entry.minute)
    }
  }
  claim every figure in @chart.figures {
    any entry in @log { entry.cell == figure.cell }
  }
  // No figure misleads: whatever the hour it was taken at, it's the true depth of the bed.
  claim every figure in @chart.figures { figure.depth == @delta.bed.at(figure.cell) }
  // The boat is never trapped, since at high water it can go back the way that it came.
  claim is_route(@track, @delta.bed, @delta.start, @boat, tide.high_water)
  // Proven water does float the boat, and once the boat has moved, all its track is proven water.
  claim every cell: Cell {
    every height: tide.Height {
      if @proven.has(cell, height) { @delta.bed.at(cell) + height >= 36 }
    }
  }
  claim @track.size == 1 or every cell in @track { @proven.has(cell, tide.high_water) }
  claim every cell: Cell {
    @sighted.at(cell) == @track.any(passed => passed.is_within(sight, cell))
  }
  // No place is found twice, and those that are found are just the ones that the boat has been to.
  claim are_distinct(@arrivals)
  claim every arrival in @arrivals { arrival.place < @delta.places.size }
  claim every index in 0..@delta.places.size {
    is_found(@arrivals, index)
      == @track.any(cell => @delta.places[index].site.is_reached_from(cell))
  }

pub spec fn is_found(arrivals: [Arrival], place: Int) -> Bool {
  any arrival in arrivals { arrival.place == place }
}

spec fn are_distinct(arrivals: [Arrival]) -> Bool {
  every later in 0..arrivals.size {
    every earlier in 0..later { arrivals[earlier].place != arrivals[later].place }
  }
}

pub fn Voyage.new(take delta: Delta) -> Voyage {
  require floats(delta.bed.at(delta.start), tide.high_water)
  claim every cell: Cell {
    every height: tide.Height {
      result.proven.has(cell, height)
        == (cell == result.boat
          and has_floated(result.delta.bed.at(cell), first_minute, first_minute, height))
    }
  }

  boat = delta.start
  var sighted = Grid.filled(false)
  mark_around(edit sighted, boat, sight)
  var arrivals = List<Arrival>()
  note_arrivals(edit arrivals, delta.places, boat, first_minute)
  var proven = Proven()
  note_floating(edit proven, boat, delta.bed.at(boat), first_minute, first_minute)
  Voyage { delta: Frozen.of(delta), boat, track: [boat], chart: Chart(), proven, sighted, arrivals }
}

// An act that takes no time, such as a cast that's out of reach, leaves nothing worth keeping.
pub fn Voyage.has_begun(self) -> Bool { @minute > first_minute }

pub fn Voyage.tide(self) -> tide.Height { tide.height(@minute) }

pub fn Voyage.is_afloat(self) -> Bool { floats(@delta.bed.at(@boat), @tide()) }

// The first minute, from now on, at which the boat floats where it lies.
pub fn Voyage.afloat_at(self) -> Minute {
  claim @minute <= result <= @minute + tide.period
  claim @delta.bed.at(@boat) + tide.height(result) >= bed.draft

  tide.next_reaching(@minute, max(0, bed.draft - @delta.bed.at(@boat)))
}

pub fn Voyage.arrival_at(self, place: Size) -> Minute? {
  claim (result is not none) == is_found(@arrivals, place)
  claim if result is some(minute) { @arrivals.has(Arrival { place, minute }) }

  @arrivals.first_where(arrival => arrival.place == place)?.minute
}

pub fn Voyage.is_complete(self) -> Bool {
  claim result == every place in 0..@delta.places.size { is_found(@arrivals, place) }

  for place in 0..@delta.places.size {
    if @arrival_at(place) is none { return false }
  }

  true
}

// The hour of the last landfall, once everything has been found.
pub fn Voyage.finished_at(self) -> Minute? {
  claim (result is not none) == (@is_complete() and not @arrivals.is_empty())
  claim if result is some(minute) {
    @arrivals.any(arrival => arrival.minute == minute)
      and @arrivals.all(arrival => arrival.minute <= minute)
  }

  if not @is_complete() { return none }
  @arrivals.max_by(arrival => arrival.minute)?.minute
}

// The minutes that README.md says an act takes.
spec fn cost(act: Act, outcome: Outcome) -> Int {
  match act {
    :pole(_) => if outcome == :moved { 1 } else if outcome == :grounded { 15 } else { 0 }
    :cast(_) => if outcome == :too_far { 0 } else { 2 }
    :wait(minutes) => minutes
  }
}

// This is the only way that another module can change a voyage.
pub fn Voyage.perform(edit self, act: Act) -> Outcome {
  claim @minute == old @minute + cost(act, result)
  claim identical(@delta, old @delta) and @acts == old @acts + [act]
  claim @track == if result == :moved { old @track + [@boat] } else { old @track }
  claim @log == if result is :sounded(entry) { old @log + [entry] } else { old @log }

  // A reading is of the spot that was cast at, and a red cross is where and when the boat struck.
  claim (result is :sounded(_))
    == (act is :cast(cell)
      and (old @boat).is_within(7, cell)
      and @delta.bed.at(cell) + old @tide() > 0)
  claim if result is :sounded(entry) { act == :cast(entry.cell) and entry.minute == old @minute }
  claim if result == :grounded {
    act is :pole(direction)
      and old @boat.next(direction) is some(cell)
      and @groundings == old @groundings + [Grounding { cell, minute: old @minute }]
  } else {
    @groundings == old @groundings
  }

  // A place stays found, and keeps the hour at which the boat got there.
  claim are_added(@arrivals, old @arrivals, @minute)

  // Water is proven by a figure, or by the boat's floating in it, and by nothing else.
  claim every cell: Cell {
    every height: tide.Height {
      @proven.has(cell, height)
        == ((old @proven).has(cell, height)
          or (result is :sounded(entry) and entry.cell == cell and entry.corrected() + height >= 36)
          or result == :moved and (cell == old @boat or cell == @boat) and height >= old @tide()
          or cell == @boat and has_floated(@delta.bed.at(cell), old @minute, @minute, height))
    }
  }

  began = @minute
  @acts.push(act)
  outcome: Outcome = match act {
    :pole(direction) => @pole(direction)
    :cast(cell) => @cast(cell)
    :wait(minutes) => {
      @minute += minutes
      :waited
    }
  }

  note_floating(edit @proven, @boat, @delta.bed.at(@boat), began, @minute)
  outcome
}

// Whether a boat over this depth floated at one of these minutes, on a tide no higher than
// `height`.
spec fn has_floated(depth: Int, first: Minute, last: Minute, height: tide.Height) -> Bool {
  any minute in first..=last { 36 - depth <= tide.height(minute) <= height }
}

fn note_floating(edit proven: Proven, boat: Cell, depth: Int, first: Minute, last: Minute) {
  claim every cell: Cell {
    every height: tide.Height {
      proven.has(cell, height)
        == ((old proven).has(cell, height)
          or cell == boat and has_floated(depth, first, last, height))
    }
  }

  for minute in first..=last {
    if floats(depth, tide.height(minute)) { proven.note(boat, tide.height(minute)) }
  }
}

fn Voyage.pole(edit self, direction: Direction) -> Outcome {
  spec is_open = old @boat.next(direction) is some(next)
    and old @is_afloat()
    and (old @delta).bed.at(next) + old @tide() >= bed.draft
  claim (result == :moved) == is_open
  claim (result == :stranded) == not old @is_afloat()
  claim (result == :grounded)
    == (old @is_afloat() and old @boat.next(direction) is not none and not is_open)
  claim if is_open { old @boat.next(direction) == @boat } else { @boat == old @boat }

  if not @is_afloat() { return :stranded }
  next = @boat.next(direction) else return :at_edge
  if not floats(@delta.bed.at(next), @tide()) {
    @groundings.push(Grounding { cell: next, minute: @minute })
    @minute += minutes_to_shove_off
    return :grounded
  }

  @proven.note(@boat, @tide())
  @proven.note(next, @tide())
  @boat = next
  @track.push(next)
  @minute += minutes_to_pole
  mark_around(edit @sighted, next, sight)
  note_arrivals(edit @arrivals, @delta.places, next, @minute)
  :moved
}

fn Voyage.cast(edit self, cell: Cell) -> Outcome {
  claim (result is :sounded(_))
    == (@boat.is_within(7, cell) and @delta.bed.at(cell) + old @tide() > 0)
  claim (result == :too_far) == not @boat.is_within(7, cell)
  claim if result is :sounded(entry) {
    entry.cell == cell and entry.minute == old @minute and @log == old @log + [entry]
  }

  if not @boat.is_within(longest_cast, cell) { return :too_far }
  sounding = Sounding { cell, minute: @minute, reading: @delta.bed.at(cell) + @tide() }
  @minute += minutes_to_cast
  if sounding.reading <= 0 { return :dry }
  @log.push(sounding)
  @chart.add(sounding)
  @proven.note(cell, bed.draft - sounding.corrected())
  :sounded(sounding)
}

fn note_arrivals(edit arrivals: List<Arrival>, places: [Place], boat: Cell, minute: Minute) {
  proved require are_distinct(arrivals) and arrivals.all(arrival => arrival.place < places.size)
  claim are_distinct(arrivals) and arrivals.all(arrival => arrival.place < places.size)
  claim are_added(arrivals, old arrivals, minute)
  claim are_noted(arrivals, old arrivals, places, boat, places.size)

  for place in 0..places.size {
    // The places before this one have been dealt with.
    invariant are_noted(arrivals, old arrivals, places, boat, place)

    is_new = arrivals.all(arrival => arrival.place != place)
    if is_new and places[place].site.is_reached_from(boat) {
      arrivals.push(Arrival { place, minute })
    }
  }
}

// Whether those that have been added are the ones within hail, among the first `count` places.
spec fn are_noted(
  after: [Arrival],
  before: [Arrival],
  places: [Place],
  boat: Cell,
  count: Int,
) -> Bool {
  every place in 0..places.size {
    is_found(after, place)
      == (is_found(before, place) or place < count and places[place].site.is_reached_from(boat))
  }
}

// Whether `after` is `before`, followed by any arrivals at this minute.
spec fn are_added(after: [Arrival], before: [Arrival], minute: Int) -> Bool {
  before.size <= after.size and every i in 0..after.size {
    if i < before.size { after[i] == before[i] } else { after[i].minute == minute }
  }
}
