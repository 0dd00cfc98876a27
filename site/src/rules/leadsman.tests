import math { pi }
import ./samples { along, voyage_down }

test "the leadsman sounds new water, and leaves the banks alone" {
  var trip = voyage_down([60, 60, 60, 60, 60])
  helm = Helm(trip, pi / 2.0)
  expect next_target(trip, helm) == along(4)
  _ = trip.perform(:cast(along(4)))
  expect next_target(trip, helm) is none
}

test "he casts into an inch of water as readily as into twenty feet" {
  for depth in -30..=240 {
    trip = voyage_down([60, 60, 60, 60, depth])
    expect (next_target(trip, Helm(trip, pi / 2.0)) == along(4)) == (depth >= -23)
  }
}
