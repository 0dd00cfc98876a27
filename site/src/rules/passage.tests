import random
import ./delta { Delta }
import ./grid { Grid }
import ./old_hand { explore }
import ./samples { along, voyage_down }
import ./terrain
import ./voyage { Act }
import ./bed

// Poles through delta no. 1, and then waits for low water at 16:18.
fn at_low_water(moves: [Direction]) -> Voyage {
  var trip = Voyage(terrain.generate(1))
  for direction in moves { _ = trip.perform(:pole(direction)) }
  _ = trip.perform(:wait(tide.next_low_water(trip.minute) - trip.minute))
  trip
}

// Makes a passage to the start, and gives its plan, each cast and wait, and its end.
fn tell_way_home(edit trip: Voyage) -> List<Text> {
  made = plan_for(trip, :spot(trip.delta.start)) else panic("there's no plan")
  var passage = Passage(made)
  var told: List<Text> = [
    "{made.lengths()} lengths, {tide.clock(made.at_best())} to {tide.clock(made.at_the_latest())}",
  ]
  while passage.next_step(trip) is some(step) {
    hour = tide.clock(trip.minute)
    match (step, passage.carry_on(edit trip, tide.period)) {
      (:cast(cell), :sounded(entry)) => told.push("{hour} {entry.corrected()} at {cell.x},{cell.y}")
      (:cast(_), :dry) => told.push("{hour} dry")
      (:wait(_), :waited) => told.push("wait until {tide.clock(trip.minute)}")
      (:pole(_), :moved) => {}
      else => told.push("{hour} a mishap")
    }
  }

  expect trip.boat == trip.delta.start
  told + ["there at {tide.clock(trip.minute)}"]
}

test "he casts his way through water that's deeper than it was proven" {
  var trip = at_low_water([:north, :north, :north, :north])
  expect tell_way_home(edit trip) == [
    "4 lengths, 16:22 to 19:26", "16:18 67 at 56,115", "16:21 84 at 56,116", "16:24 89 at 56,117",
    "16:27 94 at 56,118", "there at 16:30",
  ]
}

test "he waits for a spot whose figure is too shallow, and no longer than that needs" {
  var trip = at_low_water([:east, :east, :east, :east, :south])
  told = tell_way_home(edit trip)
  expect told[..3] == ["5 lengths, 16:23 to 19:32", "16:18 16 at 60,118", "wait until 19:01"]
  expect told[3..7].map(line => line[..5]) == ["19:02", "19:05", "19:08", "19:11"]
  expect told[7..] == ["there at 19:14"]
}

test "a stranded boatman casts ahead, and then waits to float" {
  var trip = at_low_water([:east, :east, :east, :east])
  told = tell_way_home(edit trip)
  expect told[..3] == ["4 lengths, 16:22 to 19:26", "16:18 45 at 59,118", "wait until 19:01"]
  expect told[6..] == ["there at 19:11"] and trip.chart.figures.size == 4
}

// Poles one length east at high water, and then waits until `minute`.
fn beyond(depth: Int, minute: Minute) -> Voyage {
  var trip = voyage_down([depth, 60])
  _ = trip.perform(:wait(186))
  _ = trip.perform(:pole(:east))
  _ = trip.perform(:wait(minute - trip.minute))
  trip
}

test "a cast that lands dry isn't made again" {
  // The start floated the boat on 41 inches, which the flood makes 35 minutes after 20:26.
  var trip = beyond(-5, 978)
  expect tell_way_home(edit trip)
    == ["1 lengths, 16:19 to 21:02", "16:18 dry", "wait until 21:01", "there at 21:02"]
}

test "he casts if he would wait two minutes, but not if he would wait one" {
  // The start is proven for 24 inches, which the flood makes at 19:22.
  var (two_short, one_short) = (beyond(12, 1160), beyond(12, 1161))
  expect tell_way_home(edit two_short)[1..] == ["19:20 12 at 10,50", "there at 19:23"]
  expect tell_way_home(edit one_short)[1..] == ["wait until 19:22", "there at 19:23"]
}

test "the goals are the start and the places that have been found" {
  trip = explore(1, each(0, 2))
  found = trip.delta.places[..trip.arrivals.size].map(place => Goal.place(place.site))
  expect goals_of(trip) == [Goal.spot(Cell { x: 56, y: 118 })] + found
}

// A random voyage over a patch of random depths, with all its groundings and strandings.
fn wander(seed: u32) -> Voyage {
  var dice = random.new(seed)
  var ground = Grid.filled<bed.Depth>(bed.highest)
  for cell in along(0).around(4) { ground.set(cell, dice.below(70) - 18) }
  ground.set(along(0), dice.below(60) - 12)
  var trip = Voyage(Delta(ground, along(0), []))
  for _ in 0..dice.below(120) {
    near = trip.boat.around(2)
    _ = trip.perform(match dice.below(8) {
      0 => :wait(1 + dice.below(400))
      1 => :cast(near[dice.below(near.size)])
      else => :pole(Direction.all[dice.below(4)])
    })
  }

  trip
}

test "a passage to any spot of any track keeps its course and its promise" (
  seed: u32,
  choice: u8,
  patience: Pause,
) {
  var trip = wander(seed)
  (before, goal) = (copy trip, trip.track[Int(choice) % trip.track.size])
  made = plan_for(trip, :spot(goal)) else panic("there's no plan")
  var passage = Passage(made)
  while not passage.has_arrived() { _ = passage.carry_on(edit trip, patience) }
  expect trip.boat == goal and trip.groundings == before.groundings
  expect made.at_best() <= trip.minute <= made.at_the_latest()
  expect trip.track[before.track.size - 1..] == made.course.map(waypoint => waypoint.cell)
}

test "the same acts give the same plan over another bed, if the boat floats and reads the same" {
  acts: List<Act> = [:pole(:east), :cast(along(3)), :pole(:east), :wait(100)]
  plans = [[12, 12, 12, 30, -30], [90, 40, 200, 30, 90]].map(depths => {
    var trip = voyage_down(depths)
    for act in acts { _ = trip.perform(act) }
    _ = trip.perform(:wait(270))
    plan_for(trip, :spot(along(0)))
  })

  expect plans[0] is not none and plans[0] == plans[1]
}

test "from the sea on twelve finished charts, he gets to each goal in turn without striking" {
  set_time_limit(2m)
  var trip = explore(each(1..=12), 6)
  for goal in goals_of(trip) {
    promised = plan_for(trip, goal) else panic("there's no plan")
    sail_through(edit trip, goal, 45)
    expect goal.is_reached_from(trip.boat) and trip.minute <= promised.at_the_latest()
  }

  expect trip.groundings.is_empty()
}
