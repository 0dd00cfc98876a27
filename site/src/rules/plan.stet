// Plans a passage. It's handed only the proven water, so a plan can tell nothing else of the bed.
import ./delta { Site }
import ./grid { Cell, Direction, Grid }
import ./proven { Proven }
import ./tide { Minute }

pub type Goal = spot(Cell) | place(Site)

pub fn Goal.is_reached_from(self, boat: Cell) -> Bool {
  match self {
    :spot(cell) => boat == cell
    :place(site) => site.is_reached_from(boat)
  }
}

// A spot of a course, and the minute at which the boat gets there.
pub data Waypoint { cell: Cell, minute: Minute }

// The first waypoint is where the boat is now.
pub data Plan { goal: Goal, course: List<Waypoint> } where course.size > 0

pub fn Plan.lengths(self) -> Size { @course.size - 1 }

pub fn Plan.at_best(self) -> Minute { @course[0].minute + @lengths() }

pub fn Plan.at_the_latest(self) -> Minute { @course[@lengths()].minute }

// The boat waits as long as it likes, and then takes a minute to move between two spots that are
// both proven for the tide as it begins.
pub spec fn is_move(from: Waypoint, to: Waypoint, water: Proven) -> Bool {
  from.cell.touches(to.cell)
    and from.minute < to.minute
    and water.has(from.cell, tide.height(to.minute - 1))
    and water.has(to.cell, tide.height(to.minute - 1))
}

pub spec fn is_course(course: [Waypoint], water: Proven) -> Bool {
  course.size > 0 and every i in 1..course.size { is_move(course[i - 1], course[i], water) }
}

pub spec fn leads_to(course: [Waypoint], water: Proven, boat: Waypoint, goal: Goal) -> Bool {
  is_course(course, water)
    and course[0] == boat
    and goal.is_reached_from(course[course.size - 1].cell)
}

// One way of getting to a spot. `previous` is the index of the way that it carries on from.
data Way { end: Waypoint, lengths: Size, previous: Size }

// Returns the course that arrives soonest, and of those the shortest.
pub fn soonest(water: Proven, boat: Waypoint, goal: Goal) -> Plan? {
  claim if result is some(plan) {
    plan.goal == goal and leads_to(plan.course, water, boat, goal)
  }

  // No course gets to the goal sooner than the plan, or as soon in fewer lengths.
  claim every other: List<Waypoint> {
    if leads_to(other, water, boat, goal) {
      result is some(plan) and is_no_worse(plan, other[other.size - 1].minute, other.size - 1)
    }
  }

  // At any hour, the boat can go back along a track that's all proven for high water.
  claim every track: List<Cell> {
    if is_proven_track(track, water, boat.cell) and track.any(cell => goal.is_reached_from(cell)) {
      result is not none
    }
  }

  ways = find_ways(water, boat)
  prove every other: List<Waypoint> {
    if leads_to(other, water, boat, goal) { has_way(ways, other[other.size - 1], other.size - 1) }
  } by {
    if leads_to(other, water, boat, goal) { matches_course(ways, water, other, other.size - 1) }
  }

  prove every track: List<Cell> {
    if is_proven_track(track, water, boat.cell) { are_reached(track, ways, 0) }
  } by {
    if is_proven_track(track, water, boat.cell) { matches_track(ways, water, track, boat.cell, 0) }
  }

  var way = try ways
    .filter(found => goal.is_reached_from(found.end.cell))
    .min_by(found => (found.end.minute, found.lengths))
  var course: List<Waypoint> = [way.end]
  spec best = way
  while way.lengths > 0 {
    invariant ways.has(way) and course.size + way.lengths == best.lengths + 1
    invariant course[0] == best.end and course[course.size - 1] == way.end
    invariant every i in 1..course.size { is_move(course[i], course[i - 1], water) }

    way = ways[way.previous]
    course.push(way.end)
  }

  Plan { goal, course: course.reversed() }
}

spec fn is_no_worse(plan: Plan, minute: Int, lengths: Int) -> Bool {
  plan.at_the_latest() < minute or plan.at_the_latest() == minute and plan.lengths() <= lengths
}

proof fn matches_course(ways: [Way], water: Proven, course: [Waypoint], index: Size) {
  require is_course(course, water) and index < course.size
  require has_way(ways, course[0], 0) and are_followed(ways, water, ways.size)
  claim has_way(ways, course[index], index)

  if index > 0 { matches_course(ways, water, course, index - 1) }
}

// Whether one of the ways gets there by that minute, in no more than these lengths.
spec fn has_way(ways: [Way], end: Waypoint, lengths: Int) -> Bool {
  any way in ways {
    way.end.cell == end.cell and way.end.minute <= end.minute and way.lengths <= lengths
  }
}

// Whether each of the first `count` ways has been carried on to every spot beside its end.
spec fn are_followed(ways: [Way], water: Proven, count: Int) -> Bool {
  every index in 0..count {
    every cell: Cell { is_followed(ways[index], cell, ways, water) }
  }
}

// Whether each move from the way's end to the cell is matched by a way. One goes there whenever
// high water would allow it, however late that is.
spec fn is_followed(way: Way, cell: Cell, ways: [Way], water: Proven) -> Bool {
  (not is_proven_length(way.end.cell, cell, water) or any other in ways { other.end.cell == cell })
    and every minute: Minute {
      next = Waypoint { cell, minute }
      if is_move(way.end, next, water) { has_way(ways, next, way.lengths + 1) }
    }
}

spec fn is_proven_length(from: Cell, to: Cell, water: Proven) -> Bool {
  from.touches(to) and water.has(from, 48) and water.has(to, 48)
}

// Whether each way is one move on from an earlier one, back to the boat.
spec fn lead_from(ways: [Way], water: Proven, boat: Waypoint) -> Bool {
  ways.size > 0 and ways[0].end == boat and ways[0].lengths == 0 and every index in 1..ways.size {
    way = ways[index]
    way.previous < index
      and way.lengths == ways[way.previous].lengths + 1
      and is_move(ways[way.previous].end, way.end, water)
  }
}

// The soonest way to a spot isn't enough, since a later and shorter one may catch the same tide at
// a bar further on. So this goes out a length at a time, and keeps each way that's sooner than all
// that it has found to that spot.
fn find_ways(water: Proven, boat: Waypoint) -> List<Way> {
  claim lead_from(result, water, boat) and are_followed(result, water, result.size)

  var ways: List<Way> = [Way { end: boat, lengths: 0, previous: 0 }]
  var earliest = Grid.filled<Minute?>(none)
  earliest.set(boat.cell, boat.minute)
  var done = 0
  while done < ways.size {
    invariant lead_from(ways, water, boat) and done <= ways.size and are_followed(ways, water, done)
    invariant every later in 0..ways.size {
      every sooner in 0..later { ways[sooner].lengths <= ways[later].lengths }
    }

    invariant done == ways.size or every other in ways { other.lengths <= ways[done].lengths + 1 }
    invariant every cell: Cell {
      if earliest.at(cell) is some(minute) {
        any other in ways { other.end == Waypoint { cell, minute } }
      }
    }

    way = ways[done]
    for tried, direction in Direction.all {
      invariant every past in Direction.all[..tried] {
        if way.end.cell.next(past) is some(cell) { is_followed(way, cell, ways, water) }
      }

      cell = way.end.cell.next(direction) else continue
      minute = 1 + (water.first_chance(way.end.cell, cell, way.end.minute) else continue)
      if earliest.at(cell) is some(known) and known <= minute { continue }
      earliest.set(cell, minute)
      ways.push(Way { end: Waypoint { cell, minute }, lengths: way.lengths + 1, previous: done })
    }

    done += 1
  }

  ways
}

spec fn is_proven_track(track: [Cell], water: Proven, boat: Cell) -> Bool {
  track.last() == boat
    and every i in 1..track.size { is_proven_length(track[i], track[i - 1], water) }
}

// Whether there's a way to each spot of the track, from that index on.
spec fn are_reached(track: [Cell], ways: [Way], from: Int) -> Bool {
  every index in from..track.size {
    any way in ways { way.end.cell == track[index] }
  }
}

proof fn matches_track(ways: [Way], water: Proven, track: [Cell], boat: Cell, index: Int) {
  require 0 <= index < track.size and is_proven_track(track, water, boat)
  require ways.size > 0 and ways[0].end.cell == boat and are_followed(ways, water, ways.size)
  claim are_reached(track, ways, index)
  decreases track.size - index

  if index < track.size - 1 { matches_track(ways, water, track, boat, index + 1) }
}

// The spot of the track that's nearest to a cell, and the first visited on a tie.
pub fn nearest_spot(track: [Cell], cell: Cell) -> Cell {
  require track.size > 0
  claim any index in 0..track.size {
    result == track[index]
      and every other in track {
        other.squared_distance(cell) >= result.squared_distance(cell)
      }
      and every sooner in track[..index] {
        sooner.squared_distance(cell) > result.squared_distance(cell)
      }
  }

  track.min_by(spot => spot.squared_distance(cell)) else panic("the track is empty")
}
