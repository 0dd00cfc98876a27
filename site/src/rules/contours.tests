import random
import ./samples { Spot, chart_of }

test "two readings draw no contour, however much they differ" {
  expect trace_all(chart_of([Spot { x: 0, y: 0, depth: -30 }, Spot { x: 1, y: 0, depth: 90 }]))
    .is_empty()
}

test "a contour runs along an even slope, where its depth is" {
  var spots = List<Spot>()
  for y in 0..=7 {
    for x in 0..=3 { spots.push(Spot { x, y, depth: 20 + 10 * x }) }
  }

  strokes = trace_all(chart_of(spots))
  expect strokes.all(stroke => stroke.level == :low_water)

  // 35½ inches is 0.55 of the way from column 11, at 30 inches, to column 12, at 40.
  for row in 50..57 {
    ends = (Point { x: 11.55, y: F64(row) }, Point { x: 11.55, y: F64(row + 1) })
    expect strokes.count(stroke => {
      (stroke.from.point - ends.0).length() < 0.001 and (stroke.to.point - ends.1).length() < 0.001
    }) == 1
  }
}

test "a hole gets a closed ring of each level" {
  var spots = List<Spot>()
  for y in 0..=4 {
    for x in 0..=4 {
      spots.push(Spot { x, y, depth: if x == 2 and y == 2 { 80 } else { -30 } })
    }
  }

  strokes = trace_all(chart_of(spots))
  for level in Level.all { expect strokes.count(stroke => stroke.level == level) == 4 }
}

test "every stroke is short, and has three figures close to each end" (spots: List<Spot>) {
  made = chart_of(spots)
  for stroke in trace_all(made) {
    expect (stroke.from.point - stroke.to.point).length() < 1.5
    for end in [stroke.from.point, stroke.to.point] {
      expect made.figures.count(figure => (figure.cell.middle() - end).length() <= 4.5) >= 3
    }
  }
}

test "where two holes meet at a corner, each contour passes twice between them" {
  var spots = List<Spot>()
  for y in 0..=5 {
    for x in 0..=5 {
      spots.push(Spot { x, y, depth: if x == y and x is 2 | 3 { 80 } else { -30 } })
    }
  }

  strokes = trace_all(chart_of(spots))
  for level in Level.all { expect strokes.count(stroke => stroke.level == level) == 8 }
}

test "in a patch that's all sounded, two strokes meet just where a level passes" (seed: u32) {
  var rng = random.new(Int(seed))
  spots = List.filled_by(64, i => Spot { x: i % 8, y: i / 8, depth: rng.below(110) - 25 })
  strokes = trace_all(chart_of(spots))
  for (level, depth) in [
    (Level.high_water, -12),
    (:half_tide, 12),
    (:low_water, 36),
    (:fathom, 72),
  ] {
    ends = strokes.filter(s => s.level == level).flat_map(s => [s.from.point, s.to.point])
    for i, a in spots {
      if not (1 <= a.x <= 6 and 1 <= a.y <= 6) { continue }
      for b in [spots[i + 1], spots[i + 8]] {
        if not min(a.depth, b.depth) < depth <= max(a.depth, b.depth) { continue }
        share = (F64(depth) - 0.5 - F64(a.depth)) / F64(b.depth - a.depth)
        point = Point {
          x: F64(10 + a.x) + share * F64(b.x - a.x),
          y: F64(50 + a.y) + share * F64(b.y - a.y),
        }

        expect ends.count(end => (end - point).length() < 0.001) == 2
      }
    }
  }
}
