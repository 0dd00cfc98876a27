test "there's no cell past an edge" {
  corner = Cell { x: 111, y: 0 }
  expect corner.next(:north) is none and corner.next(:east) is none
  expect corner.next(:south) == Cell { x: 111, y: 1 }
  expect Cell.nearest(Point { x: 500.0, y: -3.0 }) == corner
}

test "the cells around one make a disk, which the edges cut" {
  expect Cell { x: 50, y: 50 }.around(3).size == 29
  expect Cell { x: 0, y: 0 }.around(3).size == 11
}

test "setting a cell leaves the others alone" (changed: Cell, other: Cell) {
  var grid = Grid.filled(false)
  grid.set(changed, true)
  expect grid.at(changed) and grid.at(other) == (other == changed)
}
