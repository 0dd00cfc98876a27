// A boatman who knows the delta by heart, for tests that need a long voyage.
import ./bed { is_reeds }
import ./chart { Chart, Sounding }
import ./compass
import ./finishing
import ./helm { Helm }
import ./leadsman
import ./pilot
import ./rumor
import ./samples { low_water }
import ./terrain
import ./tide
import ./voyage { Voyage }

// Visits the first `count` places in turn, sounding as he goes. He stops `short_by` cells before
// the last.
pub fn explore(number: terrain.Number, count: Size, short_by: Size = 0) -> Voyage {
  var trip = Voyage(terrain.generate(number))
  var known = Chart()
  for cell in trip.boat.around(200) {
    depth = trip.delta.bed.at(cell)
    if not is_reeds(depth) {
      known.add(Sounding { cell, minute: low_water, reading: depth })
    }
  }

  for place in 0..count {
    goal = trip.delta.places[place].site.cell
    course = pilot.lay_course(known, [], tide.high_water, trip.boat, goal, _ => false)
    for index in reverse (if place == count - 1 { short_by } else { 0 })..course.size {
      helm = Helm(trip, compass.bearing(trip.boat.middle(), course[max(0, index - 4)].middle()))
      if index % 3 != 0 and leadsman.next_target(trip, helm) is some(cell) {
        _ = trip.perform(:cast(cell))
      }

      finishing.pole_when_possible(edit trip, course[index])
    }
  }

  trip
}

test "a delta can be finished without touching bottom" {
  trip = explore(each(1, 2, 500, 999), 6)
  expect trip.is_complete() and trip.groundings.is_empty() and rumor.latest(trip) is none
}

test "the rumor is of the next place, which is inside its circle" {
  found = each(0..6)
  word = rumor.latest(explore(1, found)) else panic("there's no rumor")
  expect word.place == found and (word.middle - word.site.cell.middle()).length() < rumor.vagueness
}
