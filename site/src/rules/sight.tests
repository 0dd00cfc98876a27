import ./samples { along, voyage_down }

test "at half tide, the bottom shows to ten inches and no further" {
  trip = voyage_down([240, 12, 11, -13, -14, -24, -72])
  water = List.filled_by(7, distance => Sight(trip).depth(along(distance)) + 24)
  expect water == [11, 11, 11, 11, 10, 0, -48]
}
