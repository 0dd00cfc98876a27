import ./samples { Spot, chart_of }

fn slope(depths: [Int]) -> Chart {
  chart_of(List.filled_by(depths.size, x => Spot { x, y: 0, depth: depths[x] }))
}

test "the contours follow a chart that has more figures, as many, or fewer" {
  var tracing = Tracing()
  for made in [slope([0, 30, 60]), slope([60, 30, 0]), slope([]), slope([0, 30, 60, 90])] {
    before = tracing.strokes
    tracing.follow(made)
    expect tracing.strokes == contours.trace_all(made) and tracing.strokes != before
  }
}
