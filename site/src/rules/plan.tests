import random
import ./old_hand { explore }
import ./samples { along, low_water }

fn spot(x: Int, y: Int) -> Cell { Cell { x, y } }

// The lowest tide that each spot is proven for, row by row from the north-west corner.
fn water_of(rows: [List<Int>]) -> Proven {
  var water = Proven()
  for y, row in rows {
    for x, inches in row { water.note(spot(x, y), inches) }
  }

  water
}

// The lengths of a plan from the corner, and the minutes that it takes.
fn measure(water: Proven, now: Minute, goal: Cell) -> (Int, Int)? {
  made = try soonest(water, Waypoint { cell: spot(0, 0), minute: now }, :spot(goal))
  (made.lengths(), made.at_the_latest() - now)
}

test "a plan goes the long way round if that's sooner, and straight once the tide allows" {
  water = water_of([[0, 24, 0], [0, 0, 0]])
  expect measure(water, low_water, spot(2, 0)) == (4, 4)
  expect measure(water, 7 * 60, spot(2, 0)) == (2, 2)
}

test "a plan takes the short way, though that's later at the bar, if it catches the same tide" {
  // The flood makes 24 inches after 184 minutes, and 36 after 246.
  water = water_of([[0, 24, 0, 36], [0, 0, 0]])
  expect measure(water, low_water, spot(3, 0)) == (3, 247)
}

test "a move needs the spot that it leaves to be proven, as well as the next" {
  expect measure(water_of([[24, 0]]), low_water, spot(1, 0)) == (1, 185)
}

test "there's no plan across a spot that no tide proves, or through a corner" {
  expect measure(water_of([[0, 49], [49, 0]]), low_water, spot(1, 1)) is none
  expect measure(water_of([[49]]), low_water, spot(0, 0)) == (0, 0)
}

test "a bar that's proven only for the top of the tide takes several tides" {
  // The tide stands at 48 inches for the 15 minutes from 09:59.
  expect measure(water_of([List.filled(41, 48)]), 599, spot(40, 0)) == (40, 2 * tide.period + 10)
}

// Tries every move at every minute, keeping the fewest lengths to each spot so far.
fn measure_slowly(rows: [List<Int>], now: Minute, goal: Cell) -> (Int, Int)? {
  var fewest = Map<Cell, Int>()
  fewest[spot(0, 0)] = 0
  for minute in now..now + 3 * tide.period {
    if fewest.get(goal) is some(lengths) { return (lengths, minute - now) }
    for from, lengths in copy fewest {
      for (x, y) in [
        (from.x - 1, from.y),
        (from.x + 1, from.y),
        (from.x, from.y - 1),
        (from.x, from.y + 1),
      ] {
        needed = max(rows[from.y][from.x], rows.get(y)?.get(x) else continue)
        if needed > tide.height(minute) { continue }
        edit known = fewest.get_or_insert(spot(x, y), lengths + 1)
        known = min(known, lengths + 1)
      }
    }
  }

  none
}

test "a plan is as soon and as short as trying every minute makes it" (seed: u32) {
  var dice = random.new(seed)
  tides = [0, 0, 0, 12, 23, 24, 25, 36, 48, 49]
  rows = List.filled_by(4, _ => List.filled_by(5, _ => tides[dice.below(tides.size)]))
  (now, goal) = (dice.below(tide.period), spot(dice.below(5), dice.below(4)))
  expect measure(water_of(rows), now, goal) == measure_slowly(rows, now, goal)
}

test "the old hand's plans from the sea stop within hail of Saltpost, and at the very start" {
  trip = explore(1, 6)
  boat = Waypoint { cell: trip.boat, minute: trip.minute }
  goals = [
    Goal.place(trip.delta.places[5].site),
    :place(trip.delta.places[0].site),
    :spot(trip.delta.start),
  ]
  plans = goals.filter_map(goal => soonest(trip.proven, boat, goal))
  expect plans.map(made => made.lengths()) == [0, 155, 169]
  expect plans.map(made => tide.clock(made.at_best())) == ["10:51", "13:26", "13:40"]
  expect plans.map(made => tide.clock(made.at_the_latest())) == ["10:51", "01:03", "01:17"]
}

test "of two spots of the track that are as near, the first visited is chosen" {
  expect nearest_spot([0, 4, 6, 4].map(along), along(5)) == along(4)
  expect nearest_spot([0, 6, 4, 6].map(along), along(5)) == along(6)
}
