// A voyage through a delta. Time passes only when the boatman does something, or chooses to wait.
import ./bed { floats, is_route }
import ./chart { Chart, Figure, Sounding }
import ./delta { Delta }
import ./grid { Cell, Direction, Grid }
import ./tide { Minute }

pub const first_minute = 7 * 60

// How far the line can be thrown and the reeds can be sketched, in boat lengths.
pub const longest_cast = 7
const sight = 12

pub const minutes_to_pole = 1
pub const minutes_to_cast = 2
pub const minutes_to_shove_off = 15

pub type Pause = Int where 1 <= it <= tide.period

pub type Act = pole(Direction) | cast(Cell) | wait(Pause)

pub type Outcome =
  | moved
  | grounded  // The next cell was too shallow.
  | stranded  // The ebb has left the boat's own cell too shallow.
  | at_edge
  | sounded(Sounding)
  | dry
  | too_far
  | waited

pub data Grounding { cell: Cell, minute: Minute }

// `place` is an index in the delta's places.
pub data Arrival { place: Size, minute: Minute }

pub type Voyage {
  pub readonly delta: Frozen<Delta>,
  pub readonly minute: Minute = first_minute,
  pub readonly boat: Cell,
  pub readonly track: List<Cell>,
  pub readonly log: List<Sounding> = [],
  pub readonly chart: Chart,
  pub readonly sighted: Grid<Bool>,
  pub readonly groundings: List<Grounding> = [],
  pub readonly arrivals: List<Arrival> = [],
  pub readonly acts: List<Act> = [],
}
  // Every reading is on the chart, less the tide at that moment, and the chart has no other figure.
  claim every entry in @log {
    any figure in @chart.figures {
      figure.cell == entry.cell and figure.depth == entry.reading - tide.height(entry.minute)
    }
  }
  claim every figure in @chart.figures {
    any entry in @log { entry.cell == figure.cell }
  }
  // No figure misleads: whatever the hour it was taken at, it's the true depth of the bed.
  claim every figure in @chart.figures { figure.depth == @delta.bed.at(figure.cell) }
  // The boat is never trapped, since at high water it can go back the way that it came.
  claim is_route(@track, @delta.bed, @delta.start, @boat, tide.high_water)

pub fn Voyage.new(take delta: Delta) -> Voyage {
  require floats(delta.bed.at(delta.start), tide.high_water)

  boat = delta.start
  var sighted = Grid.filled(false)
  look_around(edit sighted, boat)
  Voyage { delta: Frozen.of(delta), boat, track: [boat], chart: Chart(), sighted }
}

pub fn Voyage.tide(self) -> tide.Height { tide.height(@minute) }

pub fn Voyage.is_afloat(self) -> Bool { floats(@delta.bed.at(@boat), @tide()) }

// The first minute, from now on, at which the boat floats where it lies.
pub fn Voyage.afloat_at(self) -> Minute {
  claim @minute <= result <= @minute + tide.period
  claim @delta.bed.at(@boat) + tide.height(result) >= bed.draft

  tide.next_reaching(@minute, max(0, bed.draft - @delta.bed.at(@boat)))
}

pub fn Voyage.arrival_at(self, place: Size) -> Minute? {
  @arrivals.first_where(arrival => arrival.place == place)?.minute
}

pub fn Voyage.is_complete(self) -> Bool { @arrivals.size == @delta.places.size }

pub fn Voyage.perform(edit self, act: Act) -> Outcome {
  @acts.push(act)
  match act {
    :pole(direction) => @pole(direction)
    :cast(cell) => @cast(cell)
    :wait(minutes) => {
      @minute += minutes
      :waited
    }
  }
}

fn Voyage.pole(edit self, direction: Direction) -> Outcome {
  spec is_open = old @boat.next(direction) is some(next)
    and old @is_afloat()
    and (old @delta).bed.at(next) + old @tide() >= bed.draft
  claim (result == :moved) == is_open
  claim if is_open { old @boat.next(direction) == @boat } else { @boat == old @boat }

  if not @is_afloat() { return :stranded }
  next = @boat.next(direction) else return :at_edge
  if not floats(@delta.bed.at(next), @tide()) {
    @groundings.push(Grounding { cell: next, minute: @minute })
    @minute += minutes_to_shove_off
    return :grounded
  }

  @boat = next
  @track.push(next)
  @minute += minutes_to_pole
  look_around(edit @sighted, next)
  @note_arrivals()
  :moved
}

fn Voyage.cast(edit self, cell: Cell) -> Outcome {
  claim (result is :sounded(_))
    == (@boat.is_within(longest_cast, cell) and @delta.bed.at(cell) + old @tide() > 0)
  claim if result is :sounded(entry) {
    entry.cell == cell and entry.minute == old @minute and @log == old @log + [entry]
  }

  if not @boat.is_within(longest_cast, cell) { return :too_far }
  sounding = Sounding { cell, minute: @minute, reading: @delta.bed.at(cell) + @tide() }
  @minute += minutes_to_cast
  if sounding.reading <= 0 { return :dry }
  @log.push(sounding)
  @chart.add(sounding)
  :sounded(sounding)
}

fn look_around(edit sighted: Grid<Bool>, boat: Cell) {
  for cell in boat.around(sight) { sighted.set(cell, true) }
}

fn Voyage.note_arrivals(edit self) {
  for place in 0..@delta.places.size {
    if @delta.places[place].site.is_reached_from(@boat) and @arrival_at(place) is none {
      @arrivals.push(Arrival { place, minute: @minute })
    }
  }
}
