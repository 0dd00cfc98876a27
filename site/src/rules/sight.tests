import ./samples { along, voyage_down }

test "at half tide, the bottom shows to ten inches and no further" {
  trip = voyage_down([240, 12, 11, -13, -14, -24, -72])
  water = List.filled_by(7, distance => Sight(trip).depth(along(distance)) + 24)
  expect water == [11, 11, 11, 11, 10, 0, -48]
}

test "the reeds are sketched out to twelve lengths from wherever the boat has been" {
  var trip = voyage_down([60; 6])
  expect sketched_depth(trip, along(12)) == -72 and sketched_depth(trip, along(13)) is none
  for direction in [grid.Direction.east, :west] { _ = trip.perform(:pole(direction)) }
  expect sketched_depth(trip, along(13)) == -72 and sketched_depth(trip, along(14)) is none
  expect sketched_depth(trip, along(1)) == 11 - 48
}

test "the true bed is held back until the last place is found" {
  var trip = voyage_down([60; 5])
  expect true_bed(trip) is none
  _ = trip.perform(:pole(:east))
  expect true_bed(trip)?.at(along(1)) == 60
}
