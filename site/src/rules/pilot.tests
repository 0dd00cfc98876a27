import ./old_hand { explore }
import ./samples { Spot, along, chart_of, voyage_down }

fn no_reeds(_cell: Cell) -> Bool { false }

// A pool eight cells square. A wall that's awash at low water runs down column 3, but for its last
// row.
fn walled_pool() -> Chart {
  var spots = List<Spot>()
  for y in 0..=7 {
    for x in 0..=7 {
      spots.push(Spot { x, y, depth: if x == 3 and y < 7 { 0 } else { 37 } })
    }
  }

  chart_of(spots)
}

test "the pilot goes round a shoal at low water, and over it at high water" {
  round = lay_course(walled_pool(), [], 0, along(1), along(5), no_reeds)
  expect round.size == 18 and round.has(Cell { x: 13, y: 57 })
  expect lay_course(walled_pool(), [], 48, along(1), along(5), no_reeds)
    == [along(5), along(4), along(3), along(2)]
}

test "he avoids a spot where the boat struck, until the tide is higher than it was" {
  struck = [Grounding { cell: along(1), minute: 420 }]
  expect not lay_course(walled_pool(), struck, 24, along(0), along(2), no_reeds).has(along(1))
  expect lay_course(walled_pool(), struck, 25, along(0), along(2), no_reeds).has(along(1))
}

test "he goes only as far as the chart does" {
  expect lay_course(Chart(), [], 48, along(0), along(30), no_reeds).is_empty()
  one_spot = chart_of([Spot { x: 0, y: 0, depth: 60 }])
  expect lay_course(one_spot, [], 48, along(0), along(30), no_reeds).first() == along(chart.nearby)
}

test "a course is unbroken, and keeps to charted water" (
  spots: List<Spot>,
  height: tide.Height,
  goal: Cell,
) {
  made = chart_of(spots)
  var at = along(3)
  for cell in lay_course(made, [], height, at, goal, no_reeds).reversed() {
    expect at.touches(cell) and made.depth(cell) is some(depth) and depth + height >= 36
    at = cell
  }
}

test "he doesn't cut a corner through reeds that are drawn on the chart" {
  trip = explore(1, 6)
  for place in trip.delta.places {
    course = course_to(trip, place.site.cell)
    expect course.filter(cell => is_reeds(trip.delta.bed.at(cell))) == []
    expect place.site.is_reached_from(course.first() else trip.boat)
  }
}

test "he stops short of a red cross, once the ebb is down to where it was when the boat struck" {
  var trip = voyage_down([60, 60, 0])
  for act in [voyage.Act.cast(along(1)), :pole(:east), :pole(:east)] { _ = trip.perform(act) }
  course = course_to(trip, along(2))
  expect course == [along(2)] and is_clear_ahead(trip, course)
  _ = trip.perform(:wait(400))
  expect not is_clear_ahead(trip, course)
}
