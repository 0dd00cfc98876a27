// The boat's smooth motion. The voyage knows only which cell it's in, and is asked at each border.
import ./compass
import ./grid { Cell, Direction, Point }
import ./passage { Passage, Step }
import ./plan { Plan }
import ./voyage { Outcome, Pause, Voyage }

// In boat lengths a second, and radians a second.
const top_speed = 2.5
const piloted_speed = 3.6
const turning_speed = 1.6

// In this many seconds, the boat can't cross more than one border each way.
pub const longest_frame = 0.25

pub table Control | label: Str    | push: F64 | turn: F64 {
  left            | "Turn left"   | 0.0       | -1.0
  ahead           | "Pole ahead"  | 1.0       | 0.0
  astern          | "Pole astern" | -0.6      | 0.0
  right           | "Turn right"  | 0.0       | 1.0
}

// What the boat is steered by. The pilot's course is the cells that he has still to pass through,
// last first, and he hands the boat back as soon as there are none.
pub type Guide = hand | pilot(course: List<Cell>) | passage(Passage)

pub type Helm {
  pub readonly position: Point,
  pub readonly heading: F64,
  pub readonly guide: Guide = :hand,
  speed: F64 = 0.0,
}

pub fn Helm.new(voyage: Voyage, heading: F64) -> Helm {
  Helm { position: voyage.boat.middle(), heading }
}

pub fn Helm.is_moving(self) -> Bool {
  match @guide {
    :hand => @speed != 0.0
    :pilot(_) => true
    :passage(under_way) => not under_way.has_arrived()
  }
}

pub fn Helm.passage(self) -> read Passage? {
  if @guide is :passage(under_way) { under_way } else { none }
}

pub fn Helm.stop(edit self) { @hand_over(:hand) }

pub fn Helm.set_course(edit self, take course: List<Cell>) {
  @hand_over(if course.is_empty() { :hand } else { :pilot(course) })
}

pub fn Helm.embark(edit self, take plan: Plan) { @hand_over(:passage(Passage(plan))) }

fn Helm.hand_over(edit self, take guide: Guide) {
  @speed = 0.0
  @guide = guide
}

// Goes on with the passage for a frame, which is one cast, part of a wait, or a run that ends at
// any landfall. Returns the outcome of a cast or a wait.
pub fn Helm.sail(edit self, edit voyage: Voyage, seconds: F64, patience: Pause) -> Outcome? {
  claim voyage.groundings == old voyage.groundings

  if @next_step(voyage) is some(:cast(_) | :wait(_)) { return @carry_on(edit voyage, patience) }

  found = voyage.arrivals.size
  var distance = @turn_to_course(seconds)
  while @next_step(voyage) is some(:pole(_)) and voyage.arrivals.size == found {
    if not @run_to_border(voyage.boat, edit distance) { break }
    _ = @carry_on(edit voyage, patience)
  }

  none
}

pub fn Helm.next_step(self, voyage: Voyage) -> Step? { (try @passage()).next_step(voyage) }

fn Helm.carry_on(edit self, edit voyage: Voyage, patience: Pause) -> Outcome {
  :passage(under_way) = edit @guide else panic("there's no passage")
  under_way.carry_on(edit voyage, patience)
}

// Goes on for a frame by hand, or under the pilot. Returns what stopped the boat, if anything did.
pub fn Helm.steer(edit self, edit voyage: Voyage, held: [Control], seconds: F64) -> Outcome? {
  if @guide is :pilot(_) { return @follow_course(edit voyage, seconds) }

  @heading += held.sum(control => control.turn) * turning_speed * seconds
  wanted = held.sum(control => control.push) * top_speed
  @speed += (wanted - @speed) * min(1.0, seconds * 6.0)
  if wanted == 0.0 and @speed.abs() < 0.05 { @speed = 0.0 }
  if @is_moving() and not voyage.is_afloat() {
    @stop()
    return :stranded
  }

  target = @position + compass.along(@heading) * (@speed * seconds)
  for direction in borders_crossed(voyage.boat, @position, target) {
    outcome = voyage.perform(:pole(direction))
    if outcome != :moved { return @rebound(voyage, outcome) }
  }

  @position = target
  none
}

// The borders of a cell that a move from inside it goes past, in the order that it meets them.
fn borders_crossed(cell: Cell, from: Point, to: Point) -> List<Direction> {
  crossed = Direction.all.filter(way => (to - cell.middle()).dot(unit(way)) > 0.5)
  crossed.sorted_by(way => {
    gap = 0.5 - (from - cell.middle()).dot(unit(way))
    gap / (to - from).dot(unit(way))
  })
}

fn Helm.follow_course(edit self, edit voyage: Voyage, seconds: F64) -> Outcome? {
  var distance = @turn_to_course(seconds)
  while @guide is :pilot(_) {
    if not @run_to_border(voyage.boat, edit distance) { break }
    outcome = voyage.perform(:pole(voyage.boat.direction_to(@spot_ahead(1))))
    if outcome != :moved { return @rebound(voyage, outcome) }
    @tick_off_spot()
  }

  none
}

fn Helm.tick_off_spot(edit self) {
  :pilot(course) = edit @guide else panic("there's no pilot")
  _ = course.pop()
  if course.is_empty() { @stop() }
}

// The spot that's so many lengths further along the course, or else its last.
fn Helm.spot_ahead(self, lengths: Size) -> Cell {
  match @guide {
    :hand => panic("there's no course")
    :pilot(course) => course[max(0, course.size - lengths)]
    :passage(under_way) => under_way.spot_ahead(lengths)
  }
}

// Returns how far the boat can run in this time, which is less in a sharp turn.
fn Helm.turn_to_course(edit self, seconds: F64) -> F64 {
  mark = @spot_ahead(5).middle()
  turn = compass.turn(@heading, compass.bearing(@position, mark))
  @heading += turn * min(1.0, seconds * 3.0)
  piloted_speed * seconds * max(0.0, turn.cos())
}

// The boat runs from the middle of one border to the next, which smooths a staircase into a line.
// Returns whether `distance` was enough to get there, and leaves what's over.
fn Helm.run_to_border(edit self, boat: Cell, edit distance: F64) -> Bool {
  border = boat.middle().mix(@spot_ahead(1).middle(), 0.5)
  gap = (border - @position).length()
  if gap > distance {
    @position = @position.mix(border, distance / gap)
    return false
  }

  @position = border
  distance -= gap
  true
}

// The boat stops a little way back from the border, which leaves it room to turn away.
fn Helm.rebound(edit self, voyage: Voyage, outcome: Outcome) -> Outcome {
  slack = Point { x: 0.3, y: 0.3 }
  @position = @position.max(voyage.boat.middle() - slack).min(voyage.boat.middle() + slack)
  @stop()
  outcome
}

fn unit(direction: Direction) -> Point { Point { x: F64(direction.dx), y: F64(direction.dy) } }
