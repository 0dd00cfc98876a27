// The water that's known to float the boat. It's told of figures and of where the boat has floated,
// and never sees the bed.
import ./grid { Cell, Grid }
import ./tide { Minute }

const above_any_tide = tide.high_water + 1

// Each spot has the lowest tide that it's proven for.
pub type Proven { lowest: Grid<Int> }

pub fn Proven.new() -> Proven {
  claim every cell: Cell { not result.has(cell, tide.high_water) }

  Proven { lowest: Grid.filled(above_any_tide) }
}

pub fn Proven.has(self, cell: Cell, height: tide.Height) -> Bool { @lowest.at(cell) <= height }

// Takes a spot as proven for a tide of `inches`, and for any higher.
internal fn Proven.note(edit self, spot: Cell, inches: Int) {
  claim every cell: Cell {
    every height: tide.Height {
      @has(cell, height) == ((old self).has(cell, height) or cell == spot and height >= inches)
    }
  }

  @lowest.set(spot, min(@lowest.at(spot), inches))
}
