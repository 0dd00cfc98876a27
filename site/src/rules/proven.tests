import ./grid { Direction }
import ./samples { along, voyage_down }
import ./voyage { Act, Voyage }

// The lowest tide that a spot of the creek is proven for.
fn lowest_tide(trip: Voyage, distance: Int) -> Int? {
  List
    .filled_by(49, height => height)
    .first_where(height => trip.proven.has(along(distance), height))
}

test "a figure proves its own spot for the tide that makes 36 inches, and the wash proves nothing" {
  var trip = voyage_down([60, 10, 60, 50, -13])
  for distance in [1, 3, 4] { _ = trip.perform(:cast(along(distance))) }
  expect trip.chart.is_sure(along(2))
  expect [0, 1, 2, 3, 4].map(far => lowest_tide(trip, far)) == [24, 26, none, 0, none]
}

test "a move proves both its spots for the minute it begins" {
  var trip = voyage_down([60, 60, 60, 60, 60])
  for _ in 0..4 { _ = trip.perform(:pole(:east)) }

  // The tide is at 24 inches until 07:02, and then at 25.
  expect [0, 1, 2, 3, 4].map(far => lowest_tide(trip, far)) == [24, 24, 24, 24, 25]
}

test "a wait proves the lowest tide that the boat floated on, though that's in the middle of it" {
  (depth, lowest) = each((60, 0), (16, 20))
  var trip = voyage_down([depth, 60])
  _ = trip.perform(:wait(tide.period))
  expect lowest_tide(trip, 0) == lowest
}

test "the boat goes on proving its spot while it casts or shoves off" {
  (act, lowest) = each((Act.cast(along(1)), 22), (Act.pole(:east), 20))
  var trip = voyage_down([60, -40])

  // At 13:18 the ebb is at 23 inches.
  _ = trip.perform(:wait(378))
  expect lowest_tide(trip, 0) == 23
  _ = trip.perform(act)
  expect lowest_tide(trip, 0) == lowest and lowest_tide(trip, 1) is none
}

type Floor = Int where -20 <= it <= 40
type Deed = pole(Direction) | cast(samples.Offset) | wait(u8)

test "what's proven is what a diary of every minute shows" (floors: [Floor; 7], deeds: List<Deed>) {
  depths = [20] + floors.map(floor => Int(floor))
  var trip = voyage_down(depths)

  // Each spot that the boat has been in or has entered, with the tide at that minute.
  var diary: List<(Cell, Int)> = [(trip.boat, trip.tide())]
  for deed in deeds {
    began = trip.minute
    outcome = trip.perform(match deed {
      :pole(direction) => :pole(direction)
      :cast(distance) => :cast(along(distance))
      :wait(minutes) => :wait(1 + Int(minutes))
    })

    if outcome == :moved { diary.push((trip.boat, tide.height(began))) }
    for minute in began + 1..=trip.minute { diary.push((trip.boat, tide.height(minute))) }
  }

  for distance, depth in depths {
    spot = along(distance)
    floated = diary.filter(((cell, height)) => cell == spot and depth + height >= 36)
    figured = trip.chart.figures.filter(figure => figure.cell == spot and figure.depth >= -12)
    tides = floated.map(entry => entry.1) + figured.map(figure => max(0, 36 - figure.depth))
    expect lowest_tide(trip, distance) == tides.min()
  }
}
