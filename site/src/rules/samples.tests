// Small deltas, made by hand, for the tests of the rules.
import ./bed { Bed, Depth }
import ./chart { Chart, Sounding }
import ./delta { Delta, Site }
import ./grid { Cell, Grid }
import ./voyage { Voyage }

// The cell that's this far along the creek.
pub fn along(distance: Int) -> Cell { Cell { x: 10 + distance, y: 50 } }

// A creek that's one cell wide, and runs east through the reeds.
pub fn creek(depths: [Int]) -> Bed {
  var ground = Grid.filled<Depth>(bed.highest)
  for distance, depth in depths { ground.set(along(distance), depth) }
  ground
}

pub const low_water = 234

pub type Offset = Int where 0 <= it <= 7

// A depth near the head of the creek. Generated spots are close enough to support each other.
pub data Spot { x: Offset, y: Offset, depth: Depth }

pub fn chart_of(spots: [Spot]) -> Chart {
  var made = Chart()
  for spot in spots {
    cell = Cell { x: along(spot.x).x, y: along(0).y + spot.y }
    made.add(Sounding { cell, minute: low_water, reading: spot.depth })
  }

  made
}

// A voyage from the head of a creek, which has a village at its far end.
pub fn voyage_down(depths: [Int]) -> Voyage {
  village = Site { name: "Creek End", kind: :village, cell: along(depths.size - 1) }
  Voyage(Delta(creek(depths), along(0), [village]))
}
