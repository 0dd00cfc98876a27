import ./samples { Spot, along, chart_of }

test "a charted depth is the reading minus the tide at that moment" {
  var chart = Chart()
  chart.add(Sounding { cell: along(0), minute: 420, reading: 100 })
  chart.add(Sounding { cell: along(1), minute: 606, reading: 40 })
  expect chart.figures.map(figure => figure.depth) == [76, -8]
  expect chart.depth(along(0)) == 76 and chart.depth(along(1)) == -8
}

test "between figures, the nearer counts for more, and past four lengths there's nothing" {
  chart = chart_of([Spot { x: 0, y: 0, depth: 70 }, Spot { x: 3, y: 0, depth: 0 }])

  // The weights at one length and at two are 81 and 27.
  expect chart.depth(along(1)) == 53 and chart.depth(along(2)) == 18
  expect chart.depth(along(7)) == 0 and chart.depth(along(8)) is none
}

test "sounding one spot three times doesn't make the chart sure" {
  spot = Spot { x: 0, y: 0, depth: 70 }
  chart = chart_of([spot, spot, spot])
  expect chart.figures.size == 1 and not chart.is_sure(along(0))
}

test "an estimate is never deeper or shallower than all the figures nearby" (spots: List<Spot>) {
  chart = chart_of(spots)
  for cell in along(4).around(12) {
    near = chart.figures.filter(figure => (figure.cell.middle() - cell.middle()).length() <= 4.0)
    expect chart.support(cell) == near.size
    depth = chart.depth(cell) else continue
    expect near.any(figure => figure.depth <= depth) and near.any(figure => figure.depth >= depth)
  }
}
