import ./samples { along, voyage_down }

test "one spot reads differently at different hours, and is charted the same" {
  var trip = voyage_down([60, 10])
  expect trip.perform(:cast(along(1)))
    == :sounded(Sounding { cell: along(1), minute: 420, reading: 34 })
  _ = trip.perform(:wait(184))
  expect trip.perform(:cast(along(1)))
    == :sounded(Sounding { cell: along(1), minute: 606, reading: 58 })
  expect trip.chart.figures == [Figure { cell: along(1), depth: 10 }]
}

test "a cast onto bare mud, or past the line's length, charts nothing" {
  var trip = voyage_down([60, -24, 60, 60, 60, 60, 60, 60, 60])
  expect trip.perform(:cast(along(8))) == :too_far
  expect trip.perform(:cast(along(1))) == :dry
  expect trip.log.is_empty() and trip.chart.figures.is_empty() and trip.minute == 422
  expect trip.perform(:cast(along(7))) is :sounded(_)
}

test "the boat floats in 36 inches, and grounds in 35 at the cost of a quarter hour" {
  var trip = voyage_down([60, 12, 11])
  expect trip.perform(:pole(:east)) == :moved
  expect trip.perform(:pole(:east)) == :grounded
  expect trip.boat == along(1) and trip.minute == 436
  expect trip.groundings == [Grounding { cell: along(2), minute: 421 }]
}

test "the ebb strands a boat on a bar until the next flood" {
  var trip = voyage_down([60, 0])
  _ = trip.perform(:wait(186))
  expect trip.perform(:pole(:east)) == :moved
  _ = trip.perform(:wait(200))
  expect trip.perform(:pole(:west)) == :stranded

  // The flood makes 36 inches at 20:26, and rounds up to that two minutes sooner.
  expect tide.clock(trip.afloat_at()) == "20:24"
  _ = trip.perform(:wait(trip.afloat_at() - trip.minute))
  expect trip.perform(:pole(:west)) == :moved
}

test "a village is found once, when the boat first comes within hail" {
  var trip = voyage_down([60, 60, 60, 60, 60, 60])
  _ = trip.perform(:pole(:east))
  expect not trip.is_complete()
  for _ in 0..3 { _ = trip.perform(:pole(:east)) }
  expect trip.arrivals == [Arrival { place: 0, minute: 422 }] and trip.is_complete()
}

test "the boat stops at the edge of the map" {
  var trip = Voyage(Delta(Grid.filled<bed.Depth>(60), Cell { x: 0, y: 0 }, []))
  expect trip.perform(:pole(:north)) == :at_edge and trip.minute == 420
}

test "a village that's within hail of the start is found before the boat moves" {
  expect voyage_down([60, 60, 60, 60]).arrivals == [Arrival { place: 0, minute: 420 }]
  expect voyage_down([60, 60, 60, 60, 60]).arrivals.is_empty()
}

test "places can be found out of order, and two at once" {
  sites = [6, 4, 4].map(far => delta.Site { name: "Twin", kind: :village, cell: along(far) })
  var trip = Voyage(Delta(samples.creek([60; 7]), along(0), sites))
  _ = trip.perform(:pole(:east))
  expect trip.arrivals.map(arrival => arrival.place) == [1, 2] and not trip.is_complete()
  for _ in 0..2 { _ = trip.perform(:pole(:east)) }
  expect [0, 1, 2].filter_map(place => trip.arrival_at(place)) == [423, 421, 421]
  expect trip.is_complete()
}
