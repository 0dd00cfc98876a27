// A plan that's being carried out.
import ./grid { Cell, Direction }
import ./plan { Goal, Plan, Waypoint, is_course, leads_to }
import ./tide { Minute }
import ./voyage { Outcome, Pause, Voyage, is_found, minutes_to_cast }

// `made` is the lengths that are behind the boat, and `has_cast` is about the next spot.
pub type Passage { pub readonly plan: Plan, pub readonly made: Size = 0, has_cast: Bool = false }
  where made < plan.course.size

pub type Step = pole(Direction) | cast(Cell) | wait(until: Minute)

// Whether the goal is the start, a found place or a spot of the track.
spec fn is_behind(goal: Goal, voyage: Voyage) -> Bool {
  is_offered(goal, voyage, voyage.delta.places.size)
    or goal is :spot(cell) and voyage.track.has(cell)
}

// Whether it's the start, or one of the first `count` places and found.
spec fn is_offered(goal: Goal, voyage: Voyage, count: Int) -> Bool {
  goal == :spot(voyage.delta.start) or any index in 0..count {
    is_found(voyage.arrivals, index) and goal == :place(voyage.delta.places[index].site)
  }
}

// The plan from where the boat lies now.
pub fn plan_for(voyage: Voyage, goal: Goal) -> Plan? {
  spec boat = Waypoint { cell: voyage.boat, minute: voyage.minute }
  claim if is_behind(goal, voyage) { result is not none }

  // It depends on nothing but the proven water, and where and when the boat is.
  claim result == plan.soonest(voyage.proven, boat, goal)

  plan.soonest(voyage.proven, Waypoint { cell: voyage.boat, minute: voyage.minute }, goal)
}

// The start, and then each place that has been found.
pub fn goals_of(voyage: Voyage) -> List<Goal> {
  claim every goal: Goal {
    result.has(goal) == is_offered(goal, voyage, voyage.delta.places.size)
  }

  var goals: List<Goal> = [:spot(voyage.delta.start)]
  for index, place in voyage.delta.places {
    if voyage.arrival_at(index) is not none { goals.push(:place(place.site)) }
  }

  goals
}

pub fn Passage.new(take plan: Plan) -> Passage { Passage { plan } }

pub fn Passage.has_arrived(self) -> Bool { @made == @plan.lengths() }

// The rest of the course, from the boat's own spot.
pub fn Passage.ahead(self) -> List<Waypoint> { @plan.course[@made..] }

// The spot that's so many lengths further along the course, or else its last.
pub fn Passage.spot_ahead(self, lengths: Size) -> Cell {
  @plan.course[min(@made + lengths, @plan.lengths())].cell
}

// What the boatman does next, by all that's proven now.
pub fn Passage.next_step(self, voyage: Voyage) -> Step? {
  claim (result is none) == @has_arrived()

  // He moves at the first minute that he may, and casts only at the next spot, in a wait of two
  // minutes or more.
  claim if result is some(step) {
    next = @plan.course[@made + 1].cell
    match step {
      :pole(direction) =>
        voyage.boat.next(direction) == next and may_move(voyage, next, voyage.minute)
      :cast(cell) => cell == next and is_time_to_cast(voyage, next) and not @has_cast
      :wait(until) => voyage.minute < until
        and may_move(voyage, next, until)
        and every sooner in voyage.minute..until { not may_move(voyage, next, sooner) }
        and (@has_cast or not is_time_to_cast(voyage, next))
    }
  }

  if @has_arrived() { return none }
  next = @plan.course[@made + 1].cell
  chance = voyage.proven.first_chance(voyage.boat, next, voyage.minute)
    else panic("the course leaves proven water")
  if chance == voyage.minute { return :pole(voyage.boat.direction_to(next)) }

  // The cast fits in the wait, so it can't make him late.
  has_time = chance - voyage.minute >= minutes_to_cast
  if has_time and not @has_cast and not voyage.chart.has_figure(next) { return :cast(next) }
  :wait(until: chance)
}

spec fn may_move(voyage: Voyage, next: Cell, minute: Minute) -> Bool {
  voyage.proven.has(voyage.boat, tide.height(minute))
    and voyage.proven.has(next, tide.height(minute))
}

spec fn is_time_to_cast(voyage: Voyage, next: Cell) -> Bool {
  not may_move(voyage, next, voyage.minute)
    and not may_move(voyage, next, voyage.minute + 1)
    and not voyage.chart.figures.any(figure => figure.cell == next)
}

// Whether the boat is on its course, and can still get to the next waypoint by the planned minute.
spec fn is_on_time(passage: Passage, voyage: Voyage) -> Bool {
  course = passage.plan.course
  is_course(course, voyage.proven)
    and voyage.boat == course[passage.made].cell
    and if passage.has_arrived() {
      voyage.minute <= course[passage.made].minute
    } else {
      voyage.minute < course[passage.made + 1].minute
    }
}

// Takes the next step. Of a wait, no more than `patience` passes at once.
internal fn Passage.carry_on(edit self, edit voyage: Voyage, patience: Pause) -> Outcome {
  claim voyage.groundings == old voyage.groundings and result != :stranded
  claim voyage.minute > old voyage.minute or not is_on_time(old self, old voyage)
  claim @plan == old @plan and (is_on_time(self, voyage) or not is_on_time(old self, old voyage))

  match @next_step(voyage) else panic("the passage is over") {
    :pole(direction) => {
      @made += 1
      @has_cast = false
      voyage.perform(:pole(direction))
    }
    :cast(cell) => {
      @has_cast = true
      voyage.perform(:cast(cell))
    }
    :wait(until) => voyage.perform(:wait(min(patience, until - voyage.minute)))
  }
}

// Plans a passage and sails it to its end. The page does that a frame at a time, and this is here
// for its claims.
internal fn sail_through(edit voyage: Voyage, goal: Goal, patience: Pause) {
  proved require is_behind(goal, voyage)
  claim goal.is_reached_from(voyage.boat) and voyage.groundings == old voyage.groundings
  claim plan_for(old voyage, goal) is some(promised) and voyage.minute <= promised.at_the_latest()

  var passage = Passage(plan_for(voyage, goal) else panic("there's no plan"))
  spec promised = passage.plan
  while not passage.has_arrived() {
    invariant is_on_time(passage, voyage) and passage.plan == promised

    _ = passage.carry_on(edit voyage, patience)
  }
}
