// Finds the outlines of the ground where some value is above 0, such as the mud that's out of
// water.
import ../rules/grid { Cell, Point }

// A rectangle of cells, with its edges included.
pub data Area { first: Cell, last: Cell }

pub fn Area.between(top_left: Point, bottom_right: Point) -> Area {
  Area { first: Cell.nearest(top_left), last: Cell.nearest(bottom_right) }
}

pub fn Area.has(self, x: Int, y: Int) -> Bool {
  @first.x <= x <= @last.x and @first.y <= y <= @last.y
}

// A side of the cell at `x` and `y`, which is inside. `dx` and `dy` point across it, to the
// outside.
data Side { x: Int, y: Int, dx: Int, dy: Int }

// Each outline is a closed loop. One round a hole runs the other way, so a fill leaves that empty.
pub fn outlines(area: Area, value: fn(Cell) -> F64) -> List<List<Point>> {
  var loops = List<List<Point>>()
  var traced = Set<Cell>()
  for x in area.first.x..=area.last.x {
    var was_inside = false
    for y in area.first.y..=area.last.y {
      cell = Cell { x, y }
      is_inside = value(cell) > 0.0
      if is_inside and not was_inside and not traced.has(cell) {
        loops.push(follow(area, value, cell, edit traced))
      }

      was_inside = is_inside
    }
  }

  loops
}

// Walks clockwise from the north side of `start`, and notes each cell whose north side it passes.
fn follow(area: Area, value: fn(Cell) -> F64, start: Cell, edit traced: Set<Cell>) -> List<Point> {
  first = Side { x: start.x, y: start.y, dx: 0, dy: -1 }
  var side = first, points = List<Point>()
  loop {
    Side { x, y, dx, dy } = side
    if dy == -1 { traced.add(Cell { x, y }) }
    inside = value_at(area, value, x, y)
    share = inside / (inside - value_at(area, value, x + dx, y + dy))
    points.push(Point { x: F64(x) + F64(dx) * share, y: F64(y) + F64(dy) * share })

    (next_x, next_y) = (x - dy, y + dx)
    side = if value_at(area, value, next_x, next_y) <= 0.0 {
      Side { x, y, dx: -dy, dy: dx }
    } else if value_at(area, value, next_x + dx, next_y + dy) > 0.0 {
      Side { x: next_x + dx, y: next_y + dy, dx: dy, dy: -dx }
    } else {
      Side { x: next_x, y: next_y, dx, dy }
    }

    if side == first { return points }
  }
}

fn value_at(area: Area, value: fn(Cell) -> F64, x: Int, y: Int) -> F64 {
  if area.has(x, y) { value(Cell { x, y }) } else { -1.0 }
}

test "a ring has two outlines, which pass where the value is 0" {
  middle = Cell { x: 5, y: 5 }
  area = Area { first: Cell { x: 0, y: 0 }, last: Cell { x: 9, y: 9 } }
  loops = outlines(area, cell => if 1 <= cell.squared_distance(middle) <= 2 { 1.0 } else { -3.0 })
  expect loops.map(points => points.size) == [12, 4]
  expect loops[1].all(point => (point - middle.middle()).length() == 0.75)
  expect outlines(area, _ => 1.0).map(points => points.size) == [40]
}
