// What can be told of the bed without sounding it.
import ./bed { Bed, Depth }
import ./grid { Cell }
import ./tide
import ./voyage { Voyage }

// Egrets stand in water that's this shallow, and the line of the shore follows the bottom under it.
// So it's a fair warning, and anything deeper looks the same.
pub const wading_depth = 10

// The bed, as it looks on the present tide.
pub type Sight { bed: read Bed, pub readonly height: tide.Height }

pub fn Sight.new(voyage: Voyage) -> Sight { Sight { bed: voyage.delta.bed, height: voyage.tide() } }

pub fn Sight.depth(self, cell: Cell) -> Depth { min(@bed.at(cell), wading_depth + 1 - @height) }

pub proof fn brown_water_hides_the_depth(voyage: Voyage, cell: Cell) {
  spec water = voyage.delta.bed.at(cell) + tide.height(voyage.minute)
  spec seems = Sight(voyage).depth(cell) + tide.height(voyage.minute)
  claim if water > 10 { seems == 11 } else { seems == water }
}
