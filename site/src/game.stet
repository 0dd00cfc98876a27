// The voyage that's under way, and all that the person can do to it.
import ./remarks
import ./rules/delta { Site }
import ./rules/grid { Cell, Point }
import ./rules/helm { Control, Helm, longest_frame }
import ./rules/journal { Journal }
import ./rules/leadsman { Aim }
import ./rules/pilot
import ./rules/plan { Plan, Waypoint }
import ./rules/terrain
import ./rules/tide { Minute }
import ./rules/voyage { Outcome, Pause, Voyage }
import ./sounds

// While the boatman keeps sounding, he casts each time that the boat has gone this many lengths.
const sounding_interval = 1.2

// A remark is dropped once the boat is this far from where it was made.
const remark_range = 3

const minutes_waited_a_second = 180.0

// This stands in until saving.stet has chosen the voyage, which it does before the first frame.
pub var number: terrain.Number = 1
pub var voyage = Voyage(terrain.generate(@number))
pub var helm = Helm(@voyage, 0.0)
var news: Text? = remarks.welcome

live advice = if @helm.guide is :passage(_) {
  remarks.on_passage
} else {
  remarks.advice(@voyage, @keeps_sounding)
}

pub live remark = @news else @advice
var remarked_at = @voyage.boat
pub var held = List<Control>()
pub var keeps_sounding = false

// This changes whenever the voyage would look different. Each act that does anything moves the
// clock, but a voyage that's taken up from another tab may be at the very same minute.
pub data Version { resumed: Int, minute: Minute }
var resumed = 0
pub live version = Version { resumed: @resumed, minute: @voyage.minute }

// The latest throw of the line. Its number tells two throws at one spot apart.
pub data Throw { number: Int, cell: Cell }
pub var last_throw: Throw? = none
var thrown_from = @helm.position

pub data Landfall { name: Text, news: Text }
pub var landfall: Landfall? = none

// The ending comes with the last landfall, and not when a finished voyage is reopened.
pub var is_ending_due = false

var waiting_until: Minute? = none

// A look at the tide to come lasts until the clock next moves.
data Glance { from: Minute, to: Minute }
var glance: Glance? = none
pub live foreseen: Minute? = if @glance?.from == @voyage.minute { @glance?.to } else { none }

pub fn resume(journal: Journal) {
  halt()
  celebrate.stop()
  @number = journal.number
  @voyage = journal.replay()
  @resumed += 1
  @helm = Helm(@voyage, journal.heading)
  (@landfall, @glance, @last_throw) = (none, none, none)
  @is_ending_due = false
  say(if journal.acts.is_empty() { remarks.welcome } else { remarks.welcome_back })
}

// What ends each thing that goes on by itself. No two of those are ever under way at once.
table Interruption | ends_wait: Bool | ends_pilot: Bool | ends_passage: Bool {
  halting          | true            | true             | true
  steering         | true            | true             | true
  casting          | true            | false            | true
  escape_or_stop   | false           | false            | true
}

fn interrupt(cause: Interruption) {
  if cause.ends_wait and @waiting_until is not none { end_wait() }
  if cause.ends_pilot and @helm.guide is :pilot(_) {
    @helm.stop()
    @news = none
  }

  if cause.ends_passage and @helm.guide is :passage(_) {
    @helm.stop()
    say(remarks.passage_stopped)
  }
}

pub fn end_passage() { interrupt(:escape_or_stop) }

// Brings everything to rest, as for a dialog, a landfall, or a new wait, course or passage.
pub fn halt() {
  nudge.stop()
  interrupt(:halting)
  @held.clear()
  @helm.stop()
}

// A key that's let go in another window is never reported.
task halt_when_unfocused {
  loop {
    await Window.wait_for(["blur"])
    halt()
  }
}

pub fn hold(control: Control) {
  interrupt(:steering)
  if not @held.has(control) { @held.push(control) }
}

pub fn release(control: Control) { @held.retain(other => other != control) }

// A button that's pressed by a key or a screen reader can't be held, so it gives one short push.
pub action nudge(control: Control) {
  queue if running

  hold(control)
  await sleep(400ms)
  release(control)
}

task pass_time {
  run while @helm.is_moving() or not @held.is_empty() or @waiting_until is not none

  var last_frame = await Window.next_frame()
  loop {
    now = await Window.next_frame()
    seconds = min((now - last_frame) / 1000.0, longest_frame)
    if @waiting_until is some(until) { idle(until, seconds) } else { move_boat(seconds) }
    last_frame = now
  }
}

pub fn make_for(goal: Cell) {
  halt()
  if not @voyage.is_afloat() { return report(:stranded) }
  course = pilot.course_to(@voyage, goal)
  say(remarks.on_course(course, @voyage.boat, goal))
  @helm.set_course(course)
}

pub fn embark(plan: Plan) {
  require plan.lengths() > 0

  now = Waypoint { cell: @voyage.boat, minute: @voyage.minute }
  if plan.course[0] != now { panic("the plan is out of date") }
  halt()
  @helm.embark(plan)
  @news = none
}

pub fn look_ahead(minutes: Int) {
  now = @voyage.minute
  @glance = if minutes > 0 { Glance { from: now, to: now + minutes } } else { none }
}

pub fn wait_until(minute: Minute) {
  if minute <= @voyage.minute { return }
  halt()
  @waiting_until = minute
  say(remarks.waiting)
}

fn idle(until: Minute, seconds: F64) {
  _ = @voyage.perform(:wait(min(minutes_waited_in(seconds), until - @voyage.minute)))
  if @voyage.minute == until { end_wait() }
}

fn end_wait() {
  @waiting_until = none
  report(if @voyage.is_afloat() { :waited } else { :stranded })
}

fn minutes_waited_in(seconds: F64) -> Pause {
  (seconds * minutes_waited_a_second).round().to_int_clamped(1, tide.period)
}

fn move_boat(seconds: F64) {
  found = @voyage.arrivals.size
  if not @voyage.boat.is_within(remark_range, @remarked_at) { @news = none }
  match @helm.guide {
    :pilot(course) if not pilot.is_clear_ahead(@voyage, course) => {
      halt()
      say(remarks.course_shut)
    }
    :hand | :pilot(_) => steer(seconds)
    :passage(_) => sail(seconds)
  }

  note_landfall(found)
}

fn steer(seconds: F64) {
  was_piloted = @helm.guide is :pilot(_)
  if @helm.steer(edit @voyage, @held, seconds) is some(obstacle) {
    // A key that's still down mustn't run the boat aground again.
    halt()
    report(obstacle)
  } else if was_piloted and @helm.guide is :hand {
    @news = none
  } else if @keeps_sounding and (@helm.position - @thrown_from).length() >= sounding_interval {
    if leadsman.next_target(@voyage, @helm) is some(cell) { sound(cell) }
  }
}

fn sail(seconds: F64) {
  step = @helm.next_step(@voyage)
  outcome = @helm.sail(edit @voyage, seconds, minutes_waited_in(seconds))
  if (step, outcome) is (some(:cast(cell)), some(reading)) { report_cast(cell, reading) }
  if @helm.guide is :passage(passage) and passage.has_arrived() {
    say(remarks.on_passage_made(passage.plan, @voyage))
    @helm.stop()
  }
}

// Stops for any place that has been found since there were this many.
fn note_landfall(found: Size) {
  arrival = @voyage.arrivals.get(found) else return
  halt()
  celebrate(@voyage.delta.places[arrival.place].site)
  @is_ending_due = @voyage.is_complete()
}

// Shows a place's name over the view for a while.
action celebrate(site: Site) {
  restart if running

  @landfall = Landfall { name: site.name, news: remarks.on_arrival(site, @voyage) }
  sounds.chime()
  await sleep(7s)
  @landfall = none
}

pub fn note_ending_shown() { @is_ending_due = false }

pub fn cast(aim: Aim) { cast_at(aim.target(@helm)) }

pub fn cast_at(target: Point) {
  interrupt(:casting)
  match leadsman.landing(@voyage.boat, target) {
    :on(cell) => sound(cell)
    :too_far => report(:too_far)
    :off_paper => say(remarks.off_paper)
  }
}

fn sound(cell: Cell) {
  outcome = @voyage.perform(:cast(cell))
  report_cast(cell, outcome)
}

fn report_cast(cell: Cell, outcome: Outcome) {
  report(outcome)
  @last_throw = Throw { number: (@last_throw?.number else 0) + 1, cell }
  @thrown_from = @helm.position
}

pub fn toggle_sounding() { @keeps_sounding = not @keeps_sounding }

fn report(outcome: Outcome) {
  say(remarks.on_outcome(outcome, @voyage))
  sounds.play(outcome)
}

fn say(text: Str) {
  @news = text
  @remarked_at = @voyage.boat
}
