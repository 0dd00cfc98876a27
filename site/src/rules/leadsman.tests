import math { pi }
import ./bed { Depth }
import ./delta { Delta }
import ./grid { Grid }
import ./samples { along, voyage_down }

test "the leadsman sounds new water, and leaves the banks alone" {
  var trip = voyage_down([60, 60, 60, 60, 60])
  helm = Helm(trip, pi / 2.0)
  expect next_target(trip, helm) == along(4)
  _ = trip.perform(:cast(along(4)))
  expect next_target(trip, helm) is none
}

test "he casts into an inch of water as readily as into twenty feet" {
  for depth in -30..=240 {
    trip = voyage_down([60, 60, 60, 60, depth])
    expect (next_target(trip, Helm(trip, pi / 2.0)) == along(4)) == (depth >= -23)
  }
}

type Degrees = Int where 0 <= it < 360

test "anywhere, he casts at the first of his aims that's on the paper" (
  boat: Cell,
  degrees: Degrees,
) {
  trip = Voyage(Delta(Grid.filled<Depth>(60), boat, []))
  heading = F64(degrees) * pi / 180.0
  aims = [0.0, -0.5, 0.5].filter_map(angle => {
    at = boat.middle() + compass.along(heading + angle) * 4.0
    Cell.at(try at.x.round().to_int(), try at.y.round().to_int())
  })

  expect next_target(trip, Helm(trip, heading)) == aims.first()
}
