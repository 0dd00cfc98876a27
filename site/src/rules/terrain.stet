// Generates a delta from its number, by carving a network of channels into the marsh.
import math { pi, tau }
import random { Rng }
import extra/perlin
import ./bed { Bed, Depth }
import ./delta { Delta, Site }
import ./grid { Cell, Grid, Point, columns, rows }
import ./network { Channel, Network, between, offshore, sands_width }

pub const delta_count = 999
pub type Number = Int where 1 <= it <= delta_count, "Choose a number from 1 to 999."

const reed_line = -48.0

// The flats are covered for half of each tide, but never deeply enough for the boat.
const flats_depth = -21.0

// How far the deep water reaches on each side of a channel's deepest line.
const gut_half_width = 3.2

const sea_bar_depth = -7.0
const open_sea_row = 6

const village_names: List<Text> = [
  "Heron Stilts", "Eel Landing", "Longlegs", "Saltpost", "Crab Ladder", "Egret Rest", "Ninepoles",
  "Mullet Stairs", "Drynets", "Lantern End", "Otter Steps", "Curlew Perch", "Smokehouse",
  "Wicker Quay",
]

pub fn generate(number: Number) -> Delta {
  var rng = random.new(number)
  plan = Network(edit rng)
  var ground = Grid.filled(F64(bed.highest))
  for channel in plan.channels { carve(edit ground, edit rng, channel) }
  for cove in plan.coves { scoop(edit ground, cove.middle, 6.0, cove.middle, 70.0) }

  names = rng.sample(village_names, plan.coves.size)
  var sites = List<Site>()
  for index, cove in plan.coves {
    sites.push(Site { name: names[index], kind: :village, cell: Cell.nearest(cove.middle) })
  }

  buoy = Cell { x: Cell.nearest(plan.outlet).x, y: open_sea_row }
  sites.push(Site { name: "The open sea", kind: :sea, cell: buoy })
  Delta(settle(ground, plan, number), Cell.nearest(network.head), sites)
}

// The banks wind slowly, and the deep gut swings from side to side between them. So the middle of
// the water is a poor guess at where it's deep.
fn carve(edit ground: Grid<F64>, edit rng: Rng, channel: Channel) {
  line = channel.to - channel.from
  side = line.normalize_or_zero().perpendicular()
  (bend_phase, swing_phase) = (between(edit rng, 0.0, tau), between(edit rng, 0.0, tau))
  steps = (line.length() * 2.0).to_int_clamped(1, 200)
  for step in 0..=steps {
    share = F64(step) / F64(steps)
    (distance, freedom) = (share * line.length(), (share * pi).sin())
    middle =
      channel.from + line * share + side * (freedom * 3.0 * (distance / 5.0 + bend_phase).sin())
    swing = freedom * (channel.half_width - 3.2) * 0.8 * (distance / 3.5 + swing_phase).sin()
    is_plugged = channel.is_silted and (share - 0.5).abs() * line.length() < 5.5
    depth = if is_plugged { flats_depth } else { channel.depth }
    scoop(edit ground, middle, channel.half_width, middle + side * swing, depth)
  }
}

// Digs a dish of flats around `middle`, with a hole in it at `gut`.
fn scoop(edit ground: Grid<F64>, middle: Point, radius: F64, gut: Point, depth: F64) {
  for cell in Cell.nearest(middle).around(u8(radius.to_int_clamped(0, 20) + 3)) {
    dish = shelve(radius - (cell.middle() - middle).length())
    hole = 1.0 - (cell.middle() - gut).length_squared() / (gut_half_width * gut_half_width)
    ground.set(cell, max(ground.at(cell), dish + max(0.0, hole) * (depth - flats_depth)))
  }
}

// The depth of the flats, at this distance out from the reeds.
fn shelve(distance: F64) -> F64 { min(flats_depth, reed_line + 16.0 * distance) }

// Adds the sea, roughens everything, raises the bars and rounds to whole inches.
fn settle(ground: Grid<F64>, plan: Network, number: Number) -> Bed {
  roughness = perlin.Noise { grid_spacing: 7.0, seed: u64(number) }
  var settled = Grid.filled<Depth>(bed.highest)
  for y in 0..rows {
    for x in 0..columns {
      cell = Cell { x, y }
      dug = max(ground.at(cell), sea_depth(cell.middle())) + 6.0 * roughness.sample(F64(x), F64(y))
      depth = min(dug, depth_over_bars(plan, cell.middle()))
      settled.set(cell, depth.round().to_int_clamped(bed.highest, bed.deepest))
    }
  }

  settled
}

fn sea_depth(point: Point) -> F64 {
  shelve(offshore(point)) + 20.0 * max(0.0, offshore(point) - sands_width)
}

// The most depth that the bars leave at a point. One rings each shut cove and one runs the length
// of the coast, so there's no way round them.
fn depth_over_bars(plan: Network, point: Point) -> F64 {
  var depth = beside_bar(sea_bar_depth, offshore(point) - (sands_width - 2.0))
  for cove in plan.coves {
    crest = cove.bar else continue
    depth = min(depth, beside_bar(crest, (point - cove.middle).length() - 6.0))
  }

  depth
}

fn beside_bar(crest: F64, distance: F64) -> F64 { crest + 26.0 * max(0.0, distance.abs() - 0.9) }
