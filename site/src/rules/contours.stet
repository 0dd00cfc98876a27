// Lines of equal depth, traced by marching squares over the part of the chart that's sure.
import ./chart { Chart, count_nearby }
import ./grid { Cell, Point, columns, rows }

// Each of the first three is the edge of the water that floats the boat at that state of the tide.
pub table Level | depth: Int {
  high_water    | -12
  half_tide     | 12
  low_water     | 36
  fathom        | 72
}

// Where a contour passes between two cells.
pub data Crossing { shallow: Cell, deep: Cell, point: Point }

pub data Stroke { level: Level, from: Crossing, to: Crossing }

// The cells are neighbors, the chart has the level between them, and at least three different spots
// have been sounded near each.
spec fn is_supported(crossing: Crossing, level: Level, chart: Chart) -> Bool {
  crossing.shallow.touches(crossing.deep)
    and (chart.depth(crossing.shallow) is some(less) and less < level.depth)
    and (chart.depth(crossing.deep) is some(more) and more >= level.depth)
    and count_nearby(chart.figures, crossing.shallow) >= 3
    and count_nearby(chart.figures, crossing.deep) >= 3
}

spec fn are_supported(strokes: [Stroke], chart: Chart) -> Bool {
  every stroke in strokes {
    is_supported(stroke.from, stroke.level, chart) and is_supported(stroke.to, stroke.level, chart)
  }
}

pub fn trace_all(chart: Chart) -> List<Stroke> {
  claim are_supported(result, chart)

  var strokes = List<Stroke>()
  for y in 0..rows - 1 {
    for x in 0..columns - 1 {
      if not chart.is_sure(Cell { x, y }) { continue }
      for level in Level.all {
        found = crossings_around(chart, level, Cell { x, y })
        if found.size >= 2 { strokes.push(Stroke { level, from: found[0], to: found[1] }) }
        if found.size == 4 { strokes.push(Stroke { level, from: found[2], to: found[3] }) }
      }
    }
  }

  strokes
}

// Goes round the square that has `first` at its top left. A doubtful corner leaves it empty.
fn crossings_around(chart: Chart, level: Level, first: Cell) -> List<Crossing> {
  claim every found in result { is_supported(found, level, chart) }

  (x, y) = (first.x, first.y)
  corners = [first, Cell { x: x + 1, y }, Cell { x: x + 1, y: y + 1 }, Cell { x, y: y + 1 }]
  var crossings = List<Crossing>()
  if not corners.all(corner => chart.is_sure(corner)) { return crossings }
  for side in 0..4 {
    crossings.push(crossing(chart, level, corners[side], corners[(side + 1) % 4]) else continue)
  }

  crossings
}

fn crossing(chart: Chart, level: Level, a: Cell, b: Cell) -> Crossing? {
  proved require a.touches(b) and chart.is_sure(a) and chart.is_sure(b)
  claim if result is some(found) { is_supported(found, level, chart) }

  (at_a, at_b) = (try chart.depth(a), try chart.depth(b))
  if (at_a < level.depth) == (at_b < level.depth) { return none }

  // Half an inch keeps a cell that's exactly at the level on the deep side of the line.
  point = a.middle().mix(b.middle(), (F64(level.depth - at_a) - 0.5) / F64(at_b - at_a))
  (shallow, deep) = if at_a < at_b { (a, b) } else { (b, a) }
  Crossing { shallow, deep, point }
}
