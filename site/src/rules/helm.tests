import math { pi }
import ./bed { Depth }
import ./delta { Delta }
import ./grid { Grid }
import ./passage { plan_for }
import ./samples { along, voyage_down }
import ./terrain
import ./tide

test "the boat runs down a creek, and stops at a shoal" {
  var trip = voyage_down([60, 60, 60, 0, 60])
  var helm = Helm(trip, pi / 2.0)
  stops = List.filled_by(5, _ => helm.steer(edit trip, [:ahead], 0.24))
  expect stops == [none, none, none, none, :grounded]
  expect trip.boat == along(2) and not helm.is_moving()
}

test "however it's steered, the boat is drawn in the cell that it's in" (
  moves: List<(Control, u8)>,
) {
  var trip = Voyage(terrain.generate(3))
  var helm = Helm(trip, 0.0)
  for (control, time) in moves {
    for _ in 0..6 {
      _ = helm.steer(edit trip, [control], F64(time) / 255.0 * longest_frame)
      expect (helm.position - trip.boat.middle()).max_abs_component() <= 0.5
    }
  }
}

test "a stranded boat doesn't slide about in its cell" {
  var trip = voyage_down([0, 60])
  var helm = Helm(trip, pi / 2.0)
  expect helm.steer(edit trip, [:ahead], 0.1) == :stranded
  expect helm.position == along(0).middle()
}

test "the boat turns to follow a course, and gives it up at a shoal that the chart missed" {
  var trip = voyage_down([60, 60, 60, 0, 60])
  var helm = Helm(trip, -pi / 2.0)
  helm.set_course([along(4), along(3), along(2), along(1)])
  stops = List.filled_by(30, _ => helm.steer(edit trip, [], 0.1)).filter_map(stop => stop)
  expect stops == [:grounded] and trip.boat == along(2) and not helm.is_moving()
  expect compass.name(helm.heading) == "east"
}

const middle = Cell { x: 50, y: 50 }

fn open_water(shoals: [Cell]) -> Voyage {
  var ground = Grid.filled<Depth>(60)
  for shoal in shoals { ground.set(shoal, -30) }
  Voyage(Delta(ground, middle, []))
}

test "the boat doesn't strike a shoal whose corner it clears" {
  // A little east of north-east, it leaves its cell by the east side and not the north.
  var trip = open_water([Cell { x: 50, y: 49 }])
  var helm = Helm(trip, 0.9)
  for _ in 0..2 { expect helm.steer(edit trip, [:ahead], 0.2) is none }
  expect trip.track == [middle, Cell { x: 51, y: 50 }, Cell { x: 51, y: 49 }]
}

test "on a straight run, the boat enters only cells that its line passes through" (
  bearing: u8,
  frames: [u8; 12],
  goes_ahead: Bool,
) {
  var trip = open_water([])
  var helm = Helm(trip, F64(bearing))
  control: Control = if goes_ahead { :ahead } else { :astern }
  for time in frames {
    _ = helm.steer(edit trip, [control], F64(time) / 255.0 * longest_frame)
  }

  // A line passes through a cell if it's no further from the middle than a corner is.
  across = compass.along(helm.heading).perpendicular()
  furthest = (across.x.abs() + across.y.abs()) / 2.0
  for cell in trip.track {
    expect (cell.middle() - middle.middle()).dot(across).abs() <= furthest + 0.000001
  }
}

test "on a passage, the ebb only delays the boat, which is always drawn in its cell" (
  frames: [u8; 5],
) {
  var trip = voyage_down([60, 0, 0, 0, 0, 0, 60])
  _ = trip.perform(:wait(186))
  for far in 0..6 { _ = trip.perform(:cast(along(far))) }
  for _ in 0..6 { _ = trip.perform(:pole(:east)) }

  // The tide falls below 36 inches at 12:13, with the boat on the bar.
  _ = trip.perform(:wait(730 - trip.minute))
  var helm = Helm(trip, pi / 2.0)
  helm.embark(plan_for(trip, :spot(along(0))) else panic("there's no plan"))
  var count = 0
  while helm.is_moving() {
    _ = helm.sail(edit trip, F64(Int(frames[count % 5]) + 1) / 256.0 * longest_frame, 45)
    expect (helm.position - trip.boat.middle()).max_abs_component() <= 0.5
    count += 1
  }

  expect trip.boat == along(0) and trip.groundings.is_empty() and tide.clock(trip.minute) == "20:27"
}
