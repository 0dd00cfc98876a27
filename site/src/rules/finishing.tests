import ./samples { along, voyage_down }
import ./terrain
import ./voyage { Act }

test "a bar that opens only at the top of the tide is crossed in several tides" {
  // The tide stands at 48 inches for 15 minutes, and this bar takes 41 to cross.
  var trip = voyage_down([60] + List.filled(40, -12) + List.filled(4, 60))
  finish(edit trip)
  expect trip.arrival_at(0) == 599 + 2 * tide.period + 11
  expect trip.boat == along(0) and trip.groundings.is_empty()
}

test "a voyage can be finished after any start" (number: terrain.Number, acts: List<Act>) {
  var trip = Voyage(terrain.generate(number))
  for act in acts {
    for _ in 0..3 { _ = trip.perform(act) }
  }

  finish(edit trip)
  expect trip.arrivals.size == 6
}
