// What can be told of the bed without sounding it. Code outside rules/ can't read the bed, so all
// that it paints of it comes from here or from the chart.
import ./bed { Bed, Depth }
import ./grid { Cell }
import ./tide
import ./voyage { Voyage }

// Egrets stand in water that's this shallow, and the line of the shore follows the bottom under it.
// So it's a fair warning, and anything deeper looks the same.
pub const wading_depth = 10

// The bed, as it looks on the present tide.
pub type Sight { bed: read Bed, pub readonly height: tide.Height }

pub fn Sight.new(voyage: Voyage) -> Sight { Sight { bed: voyage.delta.bed, height: voyage.tide() } }

pub fn Sight.depth(self, cell: Cell) -> Depth { min(@bed.at(cell), wading_depth + 1 - @height) }

pub proof fn brown_water_hides_the_depth(voyage: Voyage, cell: Cell) {
  spec water = voyage.delta.bed.at(cell) + tide.height(voyage.minute)
  spec seems = Sight(voyage).depth(cell) + tide.height(voyage.minute)
  claim if water > 10 { seems == 11 } else { seems == water }
}

// What the reeds are sketched from, which is the ground near the boat's track as it looks at high
// water. Every tide shows that much.
pub fn sketched_depth(voyage: Voyage, cell: Cell) -> Depth? {
  spec water = voyage.delta.bed.at(cell) + 48
  claim (result is not none) == voyage.track.any(passed => passed.is_within(12, cell))
  claim if result is some(depth) {
    depth + 48 == if water > 10 { 11 } else { water }
  }

  if not voyage.sighted.at(cell) { return none }
  Sight { bed: voyage.delta.bed, height: tide.high_water }.depth(cell)
}

// The reward for finding everything.
pub fn true_bed(voyage: Voyage) -> read Bed? {
  claim (result is not none) == voyage.is_complete()
  claim if result is some(ground) { identical(ground, voyage.delta.bed) }

  if not voyage.is_complete() { return none }
  voyage.delta.bed
}
