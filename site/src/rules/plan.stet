// Plans a passage. It's handed only the proven water, so a plan can tell nothing else of the bed.
import ./delta { Site }
import ./grid { Cell, Direction, Grid }
import ./proven { Proven }
import ./tide { Minute }

pub type Goal = spot(Cell) | place(Site)

pub fn Goal.is_reached_from(self, boat: Cell) -> Bool {
  match self {
    :spot(cell) => boat == cell
    :place(site) => site.is_reached_from(boat)
  }
}

// A spot of a course, and the minute at which the boat gets there.
pub data Waypoint { cell: Cell, minute: Minute }

// The first waypoint is where the boat is now.
pub data Plan { goal: Goal, course: List<Waypoint> } where course.size > 0

pub fn Plan.lengths(self) -> Size { @course.size - 1 }

pub fn Plan.at_best(self) -> Minute { @course[0].minute + @lengths() }

pub fn Plan.at_the_latest(self) -> Minute { @course[@lengths()].minute }

// The boat waits as long as it likes, and then takes a minute to move between two spots that are
// both proven for the tide as it begins.
pub spec fn is_move(from: Waypoint, to: Waypoint, water: Proven) -> Bool {
  from.cell.touches(to.cell)
    and from.minute < to.minute
    and water.has(from.cell, tide.height(to.minute - 1))
    and water.has(to.cell, tide.height(to.minute - 1))
}

pub spec fn is_course(course: [Waypoint], water: Proven) -> Bool {
  course.size > 0 and every i in 1..course.size { is_move(course[i - 1], course[i], water) }
}

// One way of getting to a spot. `previous` is the index of the way that it carries on from.
data Way { end: Waypoint, lengths: Size, previous: Size }

// Returns the course that arrives soonest, and of those the shortest.
pub fn soonest(water: Proven, boat: Waypoint, goal: Goal) -> Plan? {
  ways = find_ways(water, boat)
  var way = try ways
    .filter(found => goal.is_reached_from(found.end.cell))
    .min_by(found => (found.end.minute, found.lengths))
  var course: List<Waypoint> = [way.end]
  while way.lengths > 0 {
    way = ways[way.previous]
    course.push(way.end)
  }

  Plan { goal, course: course.reversed() }
}

// The soonest way to a spot isn't enough, since a later and shorter one may catch the same tide at
// a bar further on. So this goes out a length at a time, and keeps each way that's sooner than all
// that it has found to that spot.
fn find_ways(water: Proven, boat: Waypoint) -> List<Way> {
  var ways: List<Way> = [Way { end: boat, lengths: 0, previous: 0 }]
  var earliest = Grid.filled<Minute?>(none)
  earliest.set(boat.cell, boat.minute)
  var done = 0
  while done < ways.size {
    way = ways[done]
    for direction in Direction.all {
      cell = way.end.cell.next(direction) else continue
      minute = 1 + (water.first_chance(way.end.cell, cell, way.end.minute) else continue)
      if earliest.at(cell) is some(known) and known <= minute { continue }
      earliest.set(cell, minute)
      ways.push(Way { end: Waypoint { cell, minute }, lengths: way.lengths + 1, previous: done })
    }

    done += 1
  }

  ways
}

// The spot of the track that's nearest to a cell, and the first visited on a tie.
pub fn nearest_spot(track: [Cell], cell: Cell) -> Cell {
  require track.size > 0
  claim any index in 0..track.size {
    result == track[index]
      and every other in track {
        other.squared_distance(cell) >= result.squared_distance(cell)
      }
      and every sooner in track[..index] {
        sooner.squared_distance(cell) > result.squared_distance(cell)
      }
  }

  track.min_by(spot => spot.squared_distance(cell)) else panic("the track is empty")
}
