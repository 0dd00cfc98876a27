// The water that's known to float the boat. It's told of figures and of where the boat has floated,
// and never sees the bed.
import ./grid { Cell, Grid }
import ./tide { Minute }

const above_any_tide = tide.high_water + 1

// Each spot has the lowest tide that it's proven for.
pub type Proven { lowest: Grid<Int> }

pub fn Proven.new() -> Proven {
  claim every cell: Cell { not result.has(cell, tide.high_water) }

  Proven { lowest: Grid.filled(above_any_tide) }
}

pub fn Proven.has(self, cell: Cell, height: tide.Height) -> Bool { @lowest.at(cell) <= height }

// Takes a spot as proven for a tide of `inches`, and for any higher.
internal fn Proven.note(edit self, spot: Cell, inches: Int) {
  claim every cell: Cell {
    every height: tide.Height {
      @has(cell, height) == ((old self).has(cell, height) or cell == spot and height >= inches)
    }
  }

  @lowest.set(spot, min(@lowest.at(spot), inches))
}

// The first minute, from `now` on, at which both spots are proven, if they ever are.
pub fn Proven.first_chance(self, from: Cell, to: Cell, now: Minute) -> Minute? {
  claim (result is not none) == (@has(from, tide.high_water) and @has(to, tide.high_water))
  claim if result is some(minute) {
    now <= minute <= now + tide.period
      and @has(from, tide.height(minute))
      and @has(to, tide.height(minute))
      and every earlier in now..minute {
        not (@has(from, tide.height(earlier)) and @has(to, tide.height(earlier)))
      }
  }

  wanted = try tide.Height.of(max(0, max(@lowest.at(from), @lowest.at(to))))
  tide.next_reaching(now, wanted)
}
