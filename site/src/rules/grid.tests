test "there's no cell past an edge" {
  corner = Cell { x: 111, y: 0 }
  expect corner.next(:north) is none and corner.next(:east) is none
  expect corner.next(:south) == Cell { x: 111, y: 1 }
  expect Cell.nearest(Point { x: 500.0, y: -3.0 }) == corner
}

test "the direction to a neighbor is the one that leads there" (cell: Cell, way: Direction) {
  if cell.next(way) is some(neighbor) { expect cell.direction_to(neighbor) == way }
}

test "the cells around one make a disk, which the edges cut" {
  expect Cell { x: 50, y: 50 }.around(3).size == 29
  expect Cell { x: 0, y: 0 }.around(3).size == 11
}

test "setting a cell leaves the others alone" (changed: Cell, other: Cell) {
  var grid = Grid.filled(false)
  grid.set(changed, true)
  expect grid.at(changed) and grid.at(other) == (other == changed)
}

// Marks the cells round one that pass a test, a row at a time.
fn picture(reach: Int, is_marked: fn(Cell, Cell) -> Bool) -> List<Text> {
  middle = Cell { x: 50, y: 60 }
  List.filled_by(2 * reach + 1, row => {
    cells = List.filled_by(2 * reach + 1, i => Cell { x: 50 - reach + i, y: 60 - reach + row })
    cells.map(cell => if is_marked(middle, cell) { "#" } else { "." }).join("")
  })
}

test "a cell touches four others, and neither itself nor those at its corners" {
  expect picture(1, (middle, cell) => middle.touches(cell)) == [".#.", "#.#", ".#."]
}

test "within four lengths is a circle, with its rim" {
  expect picture(4, (middle, cell) => middle.is_within(4, cell)).join("\n") == """
    ....#....
    ..#####..
    .#######.
    .#######.
    #########
    .#######.
    .#######.
    ..#####..
    ....#....
    """
}
