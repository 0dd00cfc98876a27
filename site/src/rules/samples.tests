// Small deltas, made by hand, for the tests of the rules.
import ./bed { Bed, Depth }
import ./grid { Cell, Grid }

// The cell that's this far along the creek.
pub fn along(distance: Int) -> Cell { Cell { x: 10 + distance, y: 50 } }

// A creek that's one cell wide, and runs east through the reeds.
pub fn creek(depths: [Int]) -> Bed {
  var ground = Grid.filled<Depth>(bed.highest)
  for distance, depth in depths { ground.set(along(distance), depth) }
  ground
}
