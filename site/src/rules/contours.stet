// Lines of equal depth, traced by marching squares over the part of the chart that's sure.
import ./chart { Chart, Figure, charted_depth, count_nearby }
import ./grid { Cell, Point, columns, rows }

// Each of the first three is the edge of the water that floats the boat at that state of the tide.
pub table Level | depth: Int {
  high_water    | -12
  half_tide     | 12
  low_water     | 36
  fathom        | 72
}

// Where a contour passes between two cells.
pub data Crossing { shallow: Cell, deep: Cell, point: Point }

pub data Stroke { level: Level, from: Crossing, to: Crossing }

// The cells are neighbors, and the chart has the level between them.
spec fn is_between(level: Level, shallow: Cell, deep: Cell, figures: [Figure]) -> Bool {
  shallow.touches(deep)
    and (charted_depth(figures, shallow) is some(less) and less < level.depth)
    and (charted_depth(figures, deep) is some(more) and more >= level.depth)
}

// The level passes there, and at least three different spots have been sounded near each cell.
spec fn is_supported(crossing: Crossing, level: Level, figures: [Figure]) -> Bool {
  is_between(level, crossing.shallow, crossing.deep, figures)
    and count_nearby(figures, crossing.shallow) >= 3
    and count_nearby(figures, crossing.deep) >= 3
}

pub spec fn are_supported(strokes: [Stroke], figures: [Figure]) -> Bool {
  every stroke in strokes {
    is_supported(stroke.from, stroke.level, figures)
      and is_supported(stroke.to, stroke.level, figures)
  }
}

// A square is named by the corner at its top left.
spec fn is_corner(cell: Cell, square: Cell) -> Bool {
  0 <= cell.x - square.x <= 1 and 0 <= cell.y - square.y <= 1
}

spec fn is_sure_square(square: Cell, figures: [Figure]) -> Bool {
  square.x < columns - 1 and square.y < rows - 1 and every cell: Cell {
    if is_corner(cell, square) { count_nearby(figures, cell) >= 3 }
  }
}

// Whether a contour has to enter the square between these two cells.
spec fn is_due(level: Level, square: Cell, shallow: Cell, deep: Cell, figures: [Figure]) -> Bool {
  is_sure_square(square, figures)
    and is_corner(shallow, square)
    and is_corner(deep, square)
    and is_between(level, shallow, deep, figures)
}

spec fn is_at(crossing: Crossing, shallow: Cell, deep: Cell) -> Bool {
  crossing.shallow == shallow and crossing.deep == deep
}

spec fn is_on(crossing: Crossing, square: Cell) -> Bool {
  is_corner(crossing.shallow, square) and is_corner(crossing.deep, square)
}

// Whether the stroke enters the square between these two cells, and leaves it by another side.
spec fn enters(stroke: Stroke, square: Cell, shallow: Cell, deep: Cell) -> Bool {
  is_on(stroke.from, square)
    and is_on(stroke.to, square)
    and is_at(stroke.from, shallow, deep) != is_at(stroke.to, shallow, deep)
}

spec fn is_traced(level: Level, square: Cell, strokes: [Stroke], figures: [Figure]) -> Bool {
  every shallow: Cell {
    every deep: Cell {
      if is_due(level, square, shallow, deep, figures) {
        any stroke in strokes {
          stroke.level == level and enters(stroke, square, shallow, deep)
        }
      }
    }
  }
}

// No contour breaks off, until it comes to a doubtful cell or the edge of the paper.
pub spec fn are_unbroken(strokes: [Stroke], figures: [Figure]) -> Bool {
  every square: Cell {
    every level: Level { is_traced(level, square, strokes, figures) }
  }
}

pub fn trace_all(chart: Chart) -> List<Stroke> {
  claim are_supported(result, chart.figures)
  claim are_unbroken(result, chart.figures)

  var strokes = List<Stroke>()
  for y in 0..rows - 1 {
    invariant is_traced_up_to(y, 0, strokes, chart.figures)

    for x in 0..columns - 1 {
      invariant is_traced_up_to(y, x, strokes, chart.figures)

      square = Cell { x, y }
      if not chart.is_sure(square) { continue }
      for done, level in Level.all {
        invariant is_traced_up_to(y, x, strokes, chart.figures)
        invariant every earlier: Level {
          if Int(earlier) < done { is_traced(earlier, square, strokes, chart.figures) }
        }

        strokes.append(trace_square(chart, level, square))
      }
    }
  }

  strokes
}

// Whether each square has been traced, as far as column `x` of row `y`.
spec fn is_traced_up_to(y: Int, x: Int, strokes: [Stroke], figures: [Figure]) -> Bool {
  every square: Cell {
    if square.y < y or square.y == y and square.x < x {
      every level: Level { is_traced(level, square, strokes, figures) }
    }
  }
}

fn trace_square(chart: Chart, level: Level, square: Cell) -> List<Stroke> {
  claim are_supported(result, chart.figures)
  claim is_traced(level, square, result, chart.figures)

  found = crossings_around(chart, level, square)
  var strokes = List<Stroke>()
  if found.size >= 2 { strokes.push(Stroke { level, from: found[0], to: found[1] }) }
  if found.size == 4 { strokes.push(Stroke { level, from: found[2], to: found[3] }) }
  strokes
}

// Goes round the square. A doubtful corner leaves it empty.
fn crossings_around(chart: Chart, level: Level, square: Cell) -> List<Crossing> {
  claim every found in result {
    is_supported(found, level, chart.figures) and is_on(found, square)
  }

  claim result.size is 0 | 2 | 4
  claim every i in 1..result.size {
    not is_at(result[i], result[i - 1].shallow, result[i - 1].deep)
  }

  claim every shallow: Cell {
    every deep: Cell {
      if is_due(level, square, shallow, deep, chart.figures) {
        any found in result { is_at(found, shallow, deep) }
      }
    }
  }

  (x, y) = (square.x, square.y)
  corners = [square, Cell { x: x + 1, y }, Cell { x: x + 1, y: y + 1 }, Cell { x, y: y + 1 }]
  var crossings = List<Crossing>()
  if not corners.all(corner => chart.is_sure(corner)) { return crossings }
  for side in 0..4 {
    crossings.push(crossing(chart, level, corners[side], corners[(side + 1) % 4]) else continue)
  }

  crossings
}

fn crossing(chart: Chart, level: Level, a: Cell, b: Cell) -> Crossing? {
  proved require a.touches(b) and chart.is_sure(a) and chart.is_sure(b)
  claim (result is not none)
    == (is_between(level, a, b, chart.figures) or is_between(level, b, a, chart.figures))
  claim if result is some(found) {
    is_supported(found, level, chart.figures) and (is_at(found, a, b) or is_at(found, b, a))
  }

  (at_a, at_b) = (try chart.depth(a), try chart.depth(b))
  if (at_a < level.depth) == (at_b < level.depth) { return none }

  // Half an inch keeps a cell that's exactly at the level on the deep side of the line.
  point = a.middle().mix(b.middle(), (F64(level.depth - at_a) - 0.5) / F64(at_b - at_a))
  (shallow, deep) = if at_a < at_b { (a, b) } else { (b, a) }
  Crossing { shallow, deep, point }
}
