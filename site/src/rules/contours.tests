import ./samples { Spot, chart_of }

test "two readings draw no contour, however much they differ" {
  expect trace_all(chart_of([Spot { x: 0, y: 0, depth: -30 }, Spot { x: 1, y: 0, depth: 90 }]))
    .is_empty()
}

test "a contour runs along an even slope, where its depth is" {
  var spots = List<Spot>()
  for y in 0..=7 {
    for x in 0..=3 { spots.push(Spot { x, y, depth: 20 + 10 * x }) }
  }

  strokes = trace_all(chart_of(spots))
  expect strokes.all(stroke => stroke.level == :low_water)

  // 35½ inches is 0.55 of the way from column 11, at 30 inches, to column 12, at 40.
  for row in 50..57 {
    ends = (Point { x: 11.55, y: F64(row) }, Point { x: 11.55, y: F64(row + 1) })
    expect strokes.count(stroke => {
      (stroke.from.point - ends.0).length() < 0.001 and (stroke.to.point - ends.1).length() < 0.001
    }) == 1
  }
}

test "a hole gets a closed ring of each level" {
  var spots = List<Spot>()
  for y in 0..=4 {
    for x in 0..=4 {
      spots.push(Spot { x, y, depth: if x == 2 and y == 2 { 80 } else { -30 } })
    }
  }

  strokes = trace_all(chart_of(spots))
  for level in Level.all { expect strokes.count(stroke => stroke.level == level) == 4 }
}

test "every stroke is short, and has three figures close to each end" (spots: List<Spot>) {
  made = chart_of(spots)
  for stroke in trace_all(made) {
    expect (stroke.from.point - stroke.to.point).length() < 1.5
    for end in [stroke.from.point, stroke.to.point] {
      expect made.figures.count(figure => (figure.cell.middle() - end).length() <= 4.5) >= 3
    }
  }
}
