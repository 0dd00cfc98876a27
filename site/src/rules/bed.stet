// The bottom of the delta, which the water hides, and the ways that a boat can take over it.
import ./grid { Cell, Direction, Grid }
import ./tide

// The inches of water that the boat needs.
pub const draft = 36

// Inches below low water. Ground that dries has a negative depth.
pub type Depth = Int where highest <= it <= deepest
pub const highest = -72
pub const deepest = 240

pub type Bed = Grid<Depth>

pub fn floats(depth: Int, height: tide.Height) -> Bool {
  claim result == (depth + height >= 36)

  depth >= draft - height
}

// Reeds grow wherever the tide never comes.
pub fn is_reeds(depth: Depth) -> Bool { depth + tide.high_water <= 0 }

// Whether a boat can follow these cells from `from` to `to` with the tide at `height`.
pub spec fn is_route(route: [Cell], bed: Bed, from: Cell, to: Cell, height: tide.Height) -> Bool {
  route.size > 0
    and route[0] == from
    and route[route.size - 1] == to
    and every cell in route { bed.at(cell) + height >= draft }
    and every i in 1..route.size { route[i - 1].touches(route[i]) }
}

// The water that's joined to one cell at one height of the tide. Each cell that was reached has the
// neighbor that it was reached from.
pub type Reach { bed: Bed, origin: Cell, height: tide.Height, came_from: Grid<Cell?> }
  claim every cell: Cell {
    if @came_from.at(cell) is some(previous) {
      cell.touches(previous) and floats(@bed.at(previous), @height)
    }
  }

pub fn Reach.new(bed: Bed, origin: Cell, height: tide.Height) -> Reach {
  claim identical(result.bed, bed) and result.origin == origin and result.height == height

  var came_from = Grid.filled<Cell?>(none)
  var frontier = Deque<Cell>()
  frontier.push_back(origin)
  while frontier.pop_front() is some(cell) {
    if not floats(bed.at(cell), height) { continue }
    for direction in Direction.all {
      next = cell.next(direction) else continue
      if next == origin or came_from.at(next) is not none { continue }
      came_from.set(next, cell)
      frontier.push_back(next)
    }
  }

  Reach { bed, origin, height, came_from }
}

// Returns a shortest route from `from` back to the origin, if the water joins them.
pub fn Reach.route_from(self, from: Cell) -> List<Cell>? {
  claim if result is some(route) { is_route(route, @bed, from, @origin, @height) }

  if not floats(@bed.at(from), @height) { return none }
  var route: List<Cell> = [from]
  var cell = from
  while cell != @origin {
    invariant is_route(route, @bed, from, cell, @height)

    cell = try @came_from.at(cell)
    route.push(cell)
  }

  route
}
