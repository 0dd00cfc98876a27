// The delta is a grid of square cells, each a boat's length across. Row 0 is in the north, at sea.
import vectors { Vec2 }

pub const columns = 112
pub const rows = 128

pub type Column = Int where 0 <= it < columns
pub type Row = Int where 0 <= it < rows
pub data Cell { x: Column, y: Row }

// A position in boat lengths. Whole numbers are the middles of cells.
pub type Point = Vec2<F64>

pub table Direction | dx: Int | dy: Int {
  north             | 0       | -1
  east              | 1       | 0
  south             | 0       | 1
  west              | -1      | 0
}

pub fn Cell.at(x: Int, y: Int) -> Cell? { Cell { x: try Column.of(x), y: try Row.of(y) } }

// A point that's off the grid has none.
pub fn Cell.under(point: Point) -> Cell? {
  Cell.at(try point.x.round().to_int(), try point.y.round().to_int())
}

// A point that's off the grid gets a cell on its edge.
pub fn Cell.nearest(point: Point) -> Cell {
  Cell {
    x: point.x.round().to_int_clamped(0, columns - 1),
    y: point.y.round().to_int_clamped(0, rows - 1),
  }
}

pub fn Cell.middle(self) -> Point { Point { x: F64(@x), y: F64(@y) } }

pub fn Cell.next(self, direction: Direction) -> Cell? {
  spec x = @x + (if direction == :east { 1 } else if direction == :west { -1 } else { 0 })
  spec y = @y + (if direction == :south { 1 } else if direction == :north { -1 } else { 0 })
  claim (result is not none) == (0 <= x < columns and 0 <= y < rows)
  claim if result is some(next) { next.x == x and next.y == y and @touches(next) }

  Cell.at(@x + direction.dx, @y + direction.dy)
}

// Whether the two share a side. Water doesn't pass through a corner.
pub fn Cell.touches(self, other: Cell) -> Bool {
  spec is_beside = @y == other.y and (@x == other.x + 1 or @x == other.x - 1)
  spec is_above_or_below = @x == other.x and (@y == other.y + 1 or @y == other.y - 1)
  claim result == (is_beside or is_above_or_below)

  (@x - other.x).abs() + (@y - other.y).abs() == 1
}

pub fn Cell.direction_to(self, neighbor: Cell) -> Direction {
  require @touches(neighbor)
  claim @next(result) == neighbor

  if neighbor.x != @x {
    return if neighbor.x > @x { :east } else { :west }
  }

  if neighbor.y > @y { :south } else { :north }
}

pub fn Cell.squared_distance(self, other: Cell) -> Int {
  (dx, dy) = (@x - other.x, @y - other.y)
  dx * dx + dy * dy
}

// Other claims measure with this, so its own spells the circle out.
pub fn Cell.is_within(self, radius: u8, other: Cell) -> Bool {
  claim result
    == ((@x - other.x) * (@x - other.x) + (@y - other.y) * (@y - other.y) <= radius * radius)
  claim if result {
    (@x - other.x).abs() <= radius and (@y - other.y).abs() <= radius
  }

  @squared_distance(other) <= Int(radius) * radius
}

// Returns each cell that's within `radius` of this one, once.
pub fn Cell.around(self, radius: u8) -> List<Cell> {
  claim every cell: Cell { result.has(cell) == @is_within(radius, cell) }

  var cells = List<Cell>()
  for y in max(0, @y - radius)..min(rows, @y + radius + 1) {
    for x in max(0, @x - radius)..min(columns, @x + radius + 1) {
      invariant every cell: Cell {
        cells.has(cell) == ((cell.y < y or cell.y == y and cell.x < x) and @is_within(radius, cell))
      }

      if @is_within(radius, Cell { x, y }) { cells.push(Cell { x, y }) }
    }
  }

  cells
}

// A value for every cell.
pub type Grid<T> { values: List<T> } where values.size == columns * rows

pub fn Grid.filled<T: Copy + Owned>(value: T) -> Grid<T> {
  Grid { values: List.filled(columns * rows, value) }
}

pub fn Grid.at(self, cell: Cell) -> read T { @values[cell.y * columns + cell.x] }

pub fn Grid.set(edit self, cell: Cell, take value: T) { @values[cell.y * columns + cell.x] = value }

pub fn mark_around(edit marks: Grid<Bool>, middle: Cell, radius: u8) {
  claim every cell: Cell {
    marks.at(cell) == ((old marks).at(cell) or middle.is_within(radius, cell))
  }

  near = middle.around(radius)
  for done, marked in near {
    invariant every cell: Cell {
      marks.at(cell) == ((old marks).at(cell) or near[..done].has(cell))
    }

    marks.set(marked, true)
  }
}
