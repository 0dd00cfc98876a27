// A plan that's being carried out.
import ./grid { Cell, Direction }
import ./plan { Goal, Plan, Waypoint }
import ./tide { Minute }
import ./voyage { Outcome, Pause, Voyage, minutes_to_cast }

// `made` is the lengths that are behind the boat, and `has_cast` is about the next spot.
pub type Passage { pub readonly plan: Plan, pub readonly made: Size = 0, has_cast: Bool = false }
  where made < plan.course.size

pub type Step = pole(Direction) | cast(Cell) | wait(until: Minute)

// The plan from where the boat lies now.
pub fn plan_for(voyage: Voyage, goal: Goal) -> Plan? {
  plan.soonest(voyage.proven, Waypoint { cell: voyage.boat, minute: voyage.minute }, goal)
}

// The start, and then each place that has been found.
pub fn goals_of(voyage: Voyage) -> List<Goal> {
  var goals: List<Goal> = [:spot(voyage.delta.start)]
  for index, place in voyage.delta.places {
    if voyage.arrival_at(index) is not none { goals.push(:place(place.site)) }
  }

  goals
}

pub fn Passage.new(take plan: Plan) -> Passage { Passage { plan } }

pub fn Passage.has_arrived(self) -> Bool { @made == @plan.lengths() }

// The rest of the course, from the boat's own spot.
pub fn Passage.ahead(self) -> List<Waypoint> { @plan.course[@made..] }

// What the boatman does next, by all that's proven now.
pub fn Passage.next_step(self, voyage: Voyage) -> Step? {
  if @has_arrived() { return none }
  next = @plan.course[@made + 1].cell
  chance = voyage.proven.first_chance(voyage.boat, next, voyage.minute)
    else panic("the course leaves proven water")
  if chance == voyage.minute {
    direction = Direction.all.first_where(way => voyage.boat.next(way) == next)
      else panic("the course has a gap")
    return :pole(direction)
  }

  // The cast fits in the wait, so it can't make him late.
  has_time = chance - voyage.minute >= minutes_to_cast
  if has_time and not @has_cast and not voyage.chart.has_figure(next) { return :cast(next) }
  :wait(until: chance)
}

// Takes the next step. Of a wait, no more than `patience` passes at once.
internal fn Passage.carry_on(edit self, edit voyage: Voyage, patience: Pause) -> Outcome {
  match @next_step(voyage) else panic("the passage is over") {
    :pole(direction) => {
      @made += 1
      @has_cast = false
      voyage.perform(:pole(direction))
    }
    :cast(cell) => {
      @has_cast = true
      voyage.perform(:cast(cell))
    }
    :wait(until) => voyage.perform(:wait(min(patience, until - voyage.minute)))
  }
}
