// Lays a course by what's on the paper and not by the bed, so a careless chart runs the boat
// aground.
import ./bed { draft, floats, is_reeds }
import ./chart { Chart }
import ./grid { Cell, Direction, Grid }
import ./sight
import ./tide
import ./voyage { Grounding, Voyage }

data Visit { cost: Int, cell: Cell }

// Whether the chart shows enough water for the boat, and no cross says otherwise.
fn is_open(chart: Chart, groundings: [Grounding], cell: Cell, height: tide.Height) -> Bool {
  chart.depth(cell) is some(depth)
    and floats(depth, height)
    and groundings.all(struck => struck.cell != cell or tide.height(struck.minute) < height)
}

// Returns the cells to pass through, last first, which end as near to `goal` as open water goes.
pub fn course_to(voyage: Voyage, goal: Cell) -> List<Cell> {
  // Nothing on the paper warns against a course: not the wash, the reeds or a red cross.
  claim every cell in result {
    (voyage.chart.depth(cell) is some(depth) and depth + voyage.tide() >= 36)
      and not (sight.sketched_depth(voyage, cell) is some(ground) and is_reeds(ground))
      and not has_struck(voyage.groundings, cell, voyage.tide())
  }

  lay_course(voyage.chart, voyage.groundings, voyage.tide(), voyage.boat, goal, cell => {
    sight.sketched_depth(voyage, cell) is some(ground) and is_reeds(ground)
  })
}

// Whether the boat has struck there on a tide that was no lower than this one.
spec fn has_struck(groundings: [Grounding], cell: Cell, height: tide.Height) -> Bool {
  any grounding in groundings {
    grounding.cell == cell and tide.height(grounding.minute) >= height
  }
}

internal fn lay_course(
  chart: Chart,
  groundings: [Grounding],
  height: tide.Height,
  boat: Cell,
  goal: Cell,
  shows_reeds: pure fn(Cell) -> Bool,
) -> List<Cell> {
  claim every cell in result {
    is_open(chart, groundings, cell, height) and not shows_reeds(cell)
  }

  var came_from = Grid.filled<Cell?>(none)
  var is_reached = Grid.filled(false)
  is_reached.set(boat, true)
  var frontier = Heap<Visit>(), nearest = boat
  frontier.push(Visit { cost: 0, cell: boat }, is_cheaper)
  while frontier.pop(is_cheaper) is some(visit) {
    invariant every cell: Cell {
      if came_from.at(cell) is not none {
        is_open(chart, groundings, cell, height) and not shows_reeds(cell)
      }
    }

    if visit.cell.squared_distance(goal) < nearest.squared_distance(goal) { nearest = visit.cell }
    for direction in Direction.all {
      next = visit.cell.next(direction) else continue
      if is_reached.at(next) { continue }
      if shows_reeds(next) or not is_open(chart, groundings, next, height) { continue }
      is_reached.set(next, true)
      came_from.set(next, visit.cell)
      frontier.push(Visit { cost: visit.cost + risk(chart, next, height), cell: next }, is_cheaper)
    }
  }

  var course = List<Cell>()
  while came_from.at(nearest) is some(previous) {
    course.push(nearest)
    nearest = previous
  }

  course
}

// The ebb, or a new reading, may shut a course after it's laid. This looks at its next two cells.
pub fn is_clear_ahead(voyage: Voyage, course: [Cell]) -> Bool {
  course[max(0, course.size - 2)..].all(
    cell => is_open(voyage.chart, voyage.groundings, cell, voyage.tide())
  )
}

fn is_cheaper(a: Visit, b: Visit) -> Bool { a.cost < b.cost }

// A pilot goes out of his way for water that's deep and well sounded.
fn risk(chart: Chart, cell: Cell, height: tide.Height) -> Int {
  to_spare = (chart.depth(cell) else panic("only open cells are weighed")) + height - draft
  10 + max(0, 60 - to_spare) + (if chart.is_sure(cell) { 0 } else { 60 })
}
