// The boat's smooth motion. The voyage knows only which cell it's in, and is asked at each border.
import ./compass
import ./grid { Cell, Direction, Point }
import ./passage { Passage, Step }
import ./plan { Plan }
import ./voyage { Outcome, Pause, Voyage }

// In boat lengths a second, and radians a second.
const top_speed = 2.5
const piloted_speed = 3.6
const turning_speed = 1.6

// In this many seconds, the boat can't cross more than one border each way.
pub const longest_frame = 0.25

pub table Control | label: Str    | push: F64 | turn: F64 {
  left            | "Turn left"   | 0.0       | -1.0
  ahead           | "Pole ahead"  | 1.0       | 0.0
  astern          | "Pole astern" | -0.6      | 0.0
  right           | "Turn right"  | 0.0       | 1.0
}

// `course` is the cells that the pilot has still to pass through, last first. On a `passage`
// they're the rest of its course, so whatever stops the pilot ends that too.
pub type Helm {
  pub readonly position: Point,
  pub readonly heading: F64,
  pub readonly course: List<Cell> = [],
  pub readonly passage: Passage? = none,
  speed: F64 = 0.0,
}

pub fn Helm.new(voyage: Voyage, heading: F64) -> Helm {
  Helm { position: voyage.boat.middle(), heading }
}

pub fn Helm.is_moving(self) -> Bool { @speed != 0.0 or not @course.is_empty() }

pub fn Helm.stop(edit self) { @set_course([]) }

pub fn Helm.set_course(edit self, take course: List<Cell>) {
  @speed = 0.0
  @course = course
  @passage = none
}

pub fn Helm.embark(edit self, take plan: Plan) {
  @set_course(plan.course[1..].map(waypoint => waypoint.cell).reversed())
  @passage = Passage(plan)
}

// Goes on with the passage for a frame, which is one cast, part of a wait, or a run that ends at
// any landfall. Returns the outcome of a cast or a wait.
pub fn Helm.sail(edit self, edit voyage: Voyage, seconds: F64, patience: Pause) -> Outcome? {
  claim voyage.groundings == old voyage.groundings

  if @next_step(voyage) is some(:cast(_) | :wait(_)) { return @carry_on(edit voyage, patience) }

  found = voyage.arrivals.size
  var distance = @turn_to_course(seconds)
  while @next_step(voyage) is some(:pole(_)) and voyage.arrivals.size == found {
    if not @run_to_border(voyage.boat, edit distance) { break }
    _ = @carry_on(edit voyage, patience)
    _ = @course.pop()
  }

  none
}

pub fn Helm.next_step(self, voyage: Voyage) -> Step? { (try @passage).next_step(voyage) }

fn Helm.carry_on(edit self, edit voyage: Voyage, patience: Pause) -> Outcome {
  edit under_way = @passage else panic("there's no passage")
  under_way.carry_on(edit voyage, patience)
}

// Returns what stopped the boat, if anything did.
pub fn Helm.steer(edit self, edit voyage: Voyage, held: [Control], seconds: F64) -> Outcome? {
  if not @course.is_empty() { return @follow_course(edit voyage, seconds) }

  @heading += held.sum(control => control.turn) * turning_speed * seconds
  wanted = held.sum(control => control.push) * top_speed
  @speed += (wanted - @speed) * min(1.0, seconds * 6.0)
  if wanted == 0.0 and @speed.abs() < 0.05 { @speed = 0.0 }
  if @is_moving() and not voyage.is_afloat() {
    @stop()
    return :stranded
  }

  target = @position + compass.along(@heading) * (@speed * seconds)
  for direction in borders_crossed(voyage.boat, @position, target) {
    outcome = voyage.perform(:pole(direction))
    if outcome != :moved { return @halt(voyage, outcome) }
  }

  @position = target
  none
}

// The borders of a cell that a move from inside it goes past, in the order that it meets them.
fn borders_crossed(cell: Cell, from: Point, to: Point) -> List<Direction> {
  crossed = Direction.all.filter(way => (to - cell.middle()).dot(unit(way)) > 0.5)
  crossed.sorted_by(way => {
    gap = 0.5 - (from - cell.middle()).dot(unit(way))
    gap / (to - from).dot(unit(way))
  })
}

fn Helm.follow_course(edit self, edit voyage: Voyage, seconds: F64) -> Outcome? {
  var distance = @turn_to_course(seconds)
  while @course.last() is some(next) {
    if not @run_to_border(voyage.boat, edit distance) { break }
    outcome = voyage.perform(:pole(voyage.boat.direction_to(next)))
    if outcome != :moved { return @halt(voyage, outcome) }
    _ = @course.pop()
  }

  none
}

// Returns how far the boat can run in this time, which is less in a sharp turn.
fn Helm.turn_to_course(edit self, seconds: F64) -> F64 {
  mark = @course[max(0, @course.size - 5)].middle()
  turn = compass.turn(@heading, compass.bearing(@position, mark))
  @heading += turn * min(1.0, seconds * 3.0)
  piloted_speed * seconds * max(0.0, turn.cos())
}

// The boat runs from the middle of one border to the next, which smooths a staircase into a line.
// Returns whether `distance` was enough to get there, and leaves what's over.
fn Helm.run_to_border(edit self, boat: Cell, edit distance: F64) -> Bool {
  border = boat.middle().mix(@course[@course.size - 1].middle(), 0.5)
  gap = (border - @position).length()
  if gap > distance {
    @position = @position.mix(border, distance / gap)
    return false
  }

  @position = border
  distance -= gap
  true
}

// The boat rebounds a little from the border, which leaves it room to turn away.
fn Helm.halt(edit self, voyage: Voyage, outcome: Outcome) -> Outcome {
  slack = Point { x: 0.3, y: 0.3 }
  @position = @position.max(voyage.boat.middle() - slack).min(voyage.boat.middle() + slack)
  @stop()
  outcome
}

fn unit(direction: Direction) -> Point { Point { x: F64(direction.dx), y: F64(direction.dy) } }
