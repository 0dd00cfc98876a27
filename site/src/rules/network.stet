// The plan of a delta: a river that forks again and again on its way north to the sea.
import math { tau }
import random { Rng }
import ./grid { Point, columns, rows }

// `half_width` reaches to the reeds, and `depth` is that of the deepest line, in inches. A silted
// channel is plugged halfway, though it looks open at high water.
pub data Channel { from: Point, to: Point, half_width: F64, depth: F64, is_silted: Bool = false }

// A pool at the end of a creek, for a village. `bar` is the depth of the shoal that shuts it in.
pub data Cove { middle: Point, bar: F64? }

// `outlet` is where the one open mouth meets deep water.
pub data Network { channels: List<Channel>, coves: List<Cove>, outlet: Point }

pub const head = Point { x: 56.0, y: 118.0 }

// How far the sands run out from the coast.
pub const sands_width = 9.0

// A row of junctions. `cove_bars` has an item for each cove that opens off it.
data Tier { y: F64, count: Int, spread: F64, cove_bars: List<F64?> }

const tiers: List<Tier> = [
  Tier { y: 100.0, count: 1, spread: 16.0, cove_bars: [none] },
  Tier { y: 82.0, count: 2, spread: 56.0, cove_bars: [10.0] },
  Tier { y: 63.0, count: 3, spread: 84.0, cove_bars: [-4.0] },
  Tier { y: 43.0, count: 4, spread: 96.0, cove_bars: [none, -6.0] },
]

// How far a point is out to sea. It's negative inland.
pub fn offshore(point: Point) -> F64 {
  across = point.x - head.x
  20.0 + 0.004 * across * across - point.y
}

pub fn between(edit rng: Rng, low: F64, high: F64) -> F64 { low + (high - low) * rng.float() }

pub fn Network.new(edit rng: Rng) -> Network {
  upriver = Point { x: head.x, y: F64(rows + 4) }
  var channels: List<Channel> = [Channel { from: upriver, to: head, half_width: 6.5, depth: 96.0 }]
  var junctions = List<List<Point>>()
  var upstream: List<Point> = [head]
  for tier in tiers {
    downstream = place_junctions(edit rng, tier)
    channels.append(join(edit rng, upstream, downstream))
    junctions.push(downstream)
    upstream = downstream
  }

  outlet = add_mouths(edit rng, edit channels, upstream)
  var coves = List<Cove>()
  for index, tier in tiers {
    for bar in tier.cove_bars {
      creek = loneliest_creek(edit rng, junctions[index], channels)
      coves.push(Cove { middle: creek.to, bar })
      channels.push(creek)
    }
  }

  Network { channels, coves, outlet }
}

fn place_junctions(edit rng: Rng, tier: Tier) -> List<Point> {
  List.filled_by(tier.count, index => {
    across = (F64(index) + 0.5) / F64(tier.count) - 0.5
    Point {
      x: head.x + across * tier.spread + between(edit rng, -5.0, 5.0),
      y: tier.y + between(edit rng, -4.0, 4.0),
    }
  })
}

// Each junction is fed by the nearest one upstream, and sometimes by the second nearest too.
fn join(edit rng: Rng, upstream: [Point], downstream: [Point]) -> List<Channel> {
  var channels = List<Channel>()
  for to in downstream {
    sources = upstream.sorted_by(from => (from - to).length())
    channels.push(branch(edit rng, sources[0], to))
    second = sources.get(1) else continue
    if (second - to).length() < 36.0 and rng.chance(0.7) {
      channels.push(Channel { ..branch(edit rng, second, to), is_silted: rng.chance(0.4) })
    }
  }

  channels
}

// The branches are narrower and shallower toward the sea.
fn branch(edit rng: Rng, from: Point, to: Point) -> Channel {
  inland = from.y / head.y
  half_width = 3.4 + 3.0 * inland + between(edit rng, 0.0, 1.0)
  Channel { from, to, half_width, depth: 30.0 + 50.0 * inland + between(edit rng, 0.0, 22.0) }
}

// Each junction gets a mouth, and just one of them is carried on through the sands, to the point
// that's returned.
fn add_mouths(edit rng: Rng, edit channels: List<Channel>, junctions: [Point]) -> Point {
  var mouths = List<Point>()
  for from in junctions {
    mouth = off_coast(from.x + between(edit rng, -6.0, 6.0), 1.0)
    channels.push(branch(edit rng, from, mouth))
    mouths.push(mouth)
  }

  open = mouths[rng.below(mouths.size)]
  outlet = off_coast(open.x + between(edit rng, -6.0, 6.0), sands_width + 3.0)
  channels.push(Channel { from: open, to: outlet, half_width: 4.0, depth: 48.0 })
  outlet
}

fn off_coast(x: F64, distance: F64) -> Point {
  Point { x, y: offshore(Point { x, y: 0.0 }) - distance }
}

// Tries many creeks, and keeps the one that ends furthest from any other water.
fn loneliest_creek(edit rng: Rng, junctions: [Point], channels: [Channel]) -> Channel {
  creeks = List.filled_by(80, _ => {
    from = junctions[rng.below(junctions.size)]
    angle = between(edit rng, 0.0, tau)
    to = from + Point { x: angle.cos(), y: angle.sin() } * between(edit rng, 15.0, 20.0)
    Channel { from, to, half_width: 4.0, depth: 66.0 }
  })

  creeks.max_by(creek => elbow_room(creek.to, channels)) else panic("no creek was tried")
}

fn elbow_room(point: Point, channels: [Channel]) -> F64 {
  to_edge = min(min(point.x, F64(columns) - point.x) + 4.0, head.y - point.y)
  var room = min(to_edge, -offshore(point))
  for channel in channels {
    line = channel.to - channel.from
    share = ((point - channel.from).dot(line) / line.length_squared()).clamp(0.0, 1.0)
    room = min(room, (channel.from + line * share - point).length())
  }

  room
}
