import test_tabs { BrowserTab, css, wait }
import ./playing {
  after, chart_label, click_on_chart, color_on_chart, hold_key, move_to, pixel_on_chart, set_out,
  take_up, tear_up, text_of,
}
import ./rules/contours
import ./rules/grid { Cell }
import ./rules/network
import ./rules/old_hand { explore }
import ./rules/terrain
import ./rules/voyage { Act, Voyage }
import ./stored { save_elsewhere }

with test_tabs

test "the chart is blank until it's sounded, and one reading leaves it pale" {
  tab = set_out()
  expect color_on_chart(tab, 53.3, 115.6) == "paper"
  tab.press("q")
  expect color_on_chart(tab, 53.3, 115.6) == "pale"
  expect chart_label(tab) == "Your chart, with 1 depth"
}

test "the boat is marked where it is, and moves with the paper when that's dragged" {
  tab = set_out()
  expect color_on_chart(tab, 56.0, 118.0) == "red"
  (from, to) = (pixel_on_chart(tab, 50.0, 100.0), pixel_on_chart(tab, 54.0, 100.0))
  tab.point_at(css(".chart canvas"), from.x, from.y)
  tab.pointer_down()
  tab.point_at(css(".chart canvas"), to.x, to.y)
  tab.pointer_up()
  expect color_on_chart(tab, 56.0, 118.0) == "paper" and color_on_chart(tab, 60.0, 118.0) == "red"
  expect text_of(tab, ".hour") == "Day 1, 07:00"
  expect tab.has_text(css(".remark"), "Your boat needs 36 inches")
}

test "with the focus on the chart, the arrows look around it and don't steer" {
  tab = set_out()
  tab.press_in("Zoom in", "shift+tab")
  hold_key(tab, "left", 500ms)

  // The paper moves by a tenth of the frame.
  length = pixel_on_chart(tab, 1.0, 0.0).x - pixel_on_chart(tab, 0.0, 0.0).x
  moved = 56.0 + tab.bounding_box(css(".chart canvas")).width / 10.0 / length
  expect color_on_chart(tab, 56.0, 118.0) == "paper" and color_on_chart(tab, moved, 118.0) == "red"
  expect text_of(tab, ".heading") == "Heading north"

  // After a click on the chart, they steer.
  click_on_chart(tab, 56.0, 110.0)
  hold_key(tab, "left", 500ms)
  expect text_of(tab, ".heading") == "Heading north-west"
}

test "a tap on the chart doesn't scroll a short screen" {
  tab = set_out()
  (width, height) = each((844, 390), (844, 520))
  tab.resize(width, height)
  tab.hover(css(".chart canvas"))
  before = tab.bounding_box(css(".chart canvas"))
  tab.tap(css(".chart canvas"))
  wait(250ms)
  expect tab.has_text(css(".remark"), "no way there")
  expect tab.bounding_box(css(".chart canvas")) == before
}

test "a click on the chart takes the boat there, but only through charted water" {
  tab = set_out()
  click_on_chart(tab, 54.0, 114.0)
  expect text_of(tab, ".remark")
    == "Your chart shows no way there on this tide. Sound further, or wait."
  tab.press("space")
  tab.press("q")
  click_on_chart(tab, 54.0, 114.0)
  expect text_of(tab, ".remark") == "Steering by your chart."
  wait(2s)

  // That's two casts, and six lengths.
  expect text_of(tab, ".hour") == "Day 1, 07:10"
  expect tab.has_text(css(".remark"), "Turn on Keep sounding")
}

test "a touch of the helm takes the boat back from the pilot" {
  tab = set_out()
  tab.press("space")
  click_on_chart(tab, 56.0, 100.0)
  expect text_of(tab, ".remark") == "Steering as near as your chart allows."
  tab.press("left")
  wait(2s)
  expect text_of(tab, ".hour") == "Day 1, 07:02"
}

// Sounds these cells, beginning at high water. From column 59 east, row 118 is at 45, 16 and −17
// inches.
fn sounded(cells: [Cell]) -> Voyage {
  var trip = Voyage(terrain.generate(1))
  _ = trip.perform(:wait(186))
  for cell in cells { _ = trip.perform(:cast(cell)) }
  trip
}

test "the pilot stops short of water that the ebb has taken since he set out" {
  var trip = sounded([Cell { x: 57, y: 118 }, Cell { x: 59, y: 118 }, Cell { x: 60, y: 118 }])

  // The last minute with 20 inches of tide is 13:35.
  _ = trip.perform(:wait(13 * 60 + 35 - trip.minute))
  tab = take_up(trip, heading: 1.57)
  click_on_chart(tab, 60.0, 118.0)
  expect text_of(tab, ".remark") == "Steering by your chart."
  wait(2s)
  expect text_of(tab, ".remark") == "You stop short. Your chart now shows too little water ahead."
}

test "a channel that's open on this tide vanishes from the chart at low water" {
  tab = take_up(sounded(Cell { x: 60, y: 118 }.around(2)))
  for _ in 0..2 { tab.click("Zoom in") }

  // These points are between the figures, at about 66, 30 and −19 inches.
  points = [(58.5, 118.5), (59.62, 118.1), (61.5, 117.5)]
  expect points.map(((x, y)) => color_on_chart(tab, x, y, scale: 7.0)) == ["blue", "green", "sand"]
  tab.type("Look ahead", "348")
  expect points.map(((x, y)) => color_on_chart(tab, x, y, scale: 7.0)) == ["blue", "sand", "sand"]
}

test "the contour between 45 and 16 inches is inked once a third spot is sounded" {
  count = each(2, 3)
  cells = [Cell { x: 60, y: 118 }, Cell { x: 59, y: 118 }, Cell { x: 59, y: 116 }]
  tab = take_up(sounded(cells[..count]))
  for _ in 0..2 { tab.click("Zoom in") }
  expect (color_on_chart(tab, 59.0 + 9.5 / 29.0, 118.0, scale: 7.0) == "ink") == (count == 3)
}

test "no contour is left on the blank chart of another delta, or after starting again" {
  cells = [Cell { x: 60, y: 118 }, Cell { x: 59, y: 118 }, Cell { x: 59, y: 116 }]
  tab = take_up(sounded(cells))
  for _ in 0..2 { tab.click("Zoom in") }
  expect color_on_chart(tab, 59.0 + 9.5 / 29.0, 118.0, scale: 7.0) == "ink"
  if each(true, false) {
    tear_up(tab)
  } else {
    move_to(tab, 2)
    for _ in 0..2 { tab.click("Zoom in") }
  }

  expect color_on_chart(tab, 59.0 + 9.5 / 29.0, 118.0, scale: 7.0) == "paper"
  expect tab.is_disabled("Zoom in")
}

test "the chart is still there after the window moves to a sharper screen" {
  tab = set_out()
  tab.resize(1280, 800, pixel_ratio: 2.0)
  expect color_on_chart(tab, 56.0, 118.0) == "red"
}

test "a red cross marks where the boat struck" {
  var trip = sounded([])
  for _ in 0..5 { _ = trip.perform(:pole(:east)) }
  for _ in 0..4 { _ = trip.perform(:pole(:west)) }
  tab = take_up(trip)
  for _ in 0..2 { tab.click("Zoom in") }
  expect color_on_chart(tab, 61.0, 118.0, scale: 7.0) == "red"
  expect color_on_chart(tab, 60.0, 118.0, scale: 7.0) != "red"
}

test "another tab's voyage replaces the chart, though its clock reads the same" {
  tab = take_up(after([:cast(Cell { x: 54, y: 114 })]))
  expect color_on_chart(tab, 53.3, 115.6) == "pale"
  save_elsewhere(tab, after([:wait(2)]))
  expect chart_label(tab) == "Your chart, with 0 depths"
  expect color_on_chart(tab, 53.3, 115.6) == "paper"
}

// The columns of pixels that have ink in them, counted from the middle of a cell.
fn inked_columns(
  tab: BrowserTab,
  cell: Cell,
  scale: F64 = 7.0,
  boat: Point = network.head,
) -> List<Int> {
  wait(250ms)
  at = pixel_on_chart(tab, F64(cell.x), F64(cell.y), scale: scale, boat: boat)
  List.filled_by(37, i => i - 18).filter(across => {
    [-6.0, -5.0, -3.0, -2.0, -1.0, 0.0, 2.0, 3.0].any(down => {
      tab.color_at(css(".chart canvas"), at.x + F64(across), at.y + down).g < 160
    })
  })
}

test "each figure is lettered on its spot, with a character for each digit and for a minus" {
  figures = [
    (Cell { x: 54, y: 120 }, "3"),
    (Cell { x: 56, y: 113 }, "10"),
    (Cell { x: 61, y: 118 }, "−17"),
  ]
  tab = take_up(sounded(figures.map(figure => figure.0)))
  for _ in 0..2 { tab.click("Zoom in") }
  for (cell, text) in figures {
    inked = inked_columns(tab, cell)
    expect not inked.is_empty()

    // In type of 16 pixels, a character is about 8 wide.
    (left, right) = (inked[0], inked[inked.size - 1])
    expect (right - left + 1 + 4) / 8 == text.char_count()
    expect (left + right).abs() <= 4
  }
}

test "the 51 that Saltpost's name would touch is left out, until zooming clears it" {
  set_time_limit(2m)
  trip = explore(1, 1)
  (cell, boat) = (Cell { x: 72, y: 103 }, trip.boat.middle())
  entry = trip.log.first_where(sounding => sounding.cell == cell) else panic("it wasn't sounded")
  tab = take_up(trip)

  // The name begins just right of the spot, so the 5 would be clear of it.
  expect not inked_columns(tab, cell, scale: first_scale, boat: boat)
    .any(across => -6 <= across < 0)
  for _ in 0..2 { tab.click("Zoom in") }
  inked = inked_columns(tab, cell, boat: boat)
  expect inked.any(across => -7 <= across < -1) and inked.any(across => 1 < across <= 7)

  tab.click("Log")
  expect tab.texts(css("tbody tr"))
    .has("Day 1, {tide.clock(entry.minute)} {entry.reading} {entry.reading - 51} 51")
}

test "even the newest figure gives way to the boat, and comes back once that has passed" {
  set_time_limit(2m)
  var trip = sounded([Cell { x: 56, y: 117 }])
  tab = take_up(trip)
  for _ in 0..2 { tab.click("Zoom in") }
  var is_lettered = List<Bool>()
  for _ in 0..3 {
    save_elsewhere(tab, trip)
    at = pixel_on_chart(tab, 56.0, 117.0, scale: 7.0, boat: trip.boat.middle())

    // The ink has less red in it than the boat or the wash.
    row = List.filled_by(17, i => tab.color_at(css(".chart canvas"), at.x + F64(i - 8), at.y))
    is_lettered.push(row.any(color => color.r < 120))
    _ = trip.perform(:pole(:north))
  }

  expect is_lettered == [true, false, true]
}

test "only the reeds that the boat has passed are sketched" {
  tab = set_out()

  // All three are in the reeds, at 10, 14 and 27 lengths from the boat.
  points = [(65.0, 113.5), (67.0, 109.5), (30.0, 110.0)]
  expect points.map(((x, y)) => color_on_chart(tab, x, y)) == ["marsh", "paper", "paper"]
  save_elsewhere(
    tab,
    after([:wait(186)] + List.filled(6, Act.pole(:north)) + List.filled(6, Act.pole(:south))),
  )
  expect points.map(((x, y)) => color_on_chart(tab, x, y)) == ["marsh", "marsh", "paper"]
}

test "all four contours are inked wherever they were traced" {
  trip = sounded(Cell { x: 59, y: 118 }.around(3))
  strokes = contours.trace_all(trip.chart)
  expect Set.of(strokes.map(stroke => stroke.level)).size == 4
  tab = take_up(trip)

  // A few strokes end in a figure's halo, so the chart's height decides how pale their pixel is.
  tab.resize(1280, 820)
  for _ in 0..2 { tab.click("Zoom in") }
  wait(250ms)
  for stroke in strokes {
    at = pixel_on_chart(tab, stroke.to.point.x, stroke.to.point.y, scale: 7.0)
    expect tab.color_at(css(".chart canvas"), at.x, at.y).g < 160
  }
}

test "the wash deepens with each of the first three spots, and no further" {
  // All four are in water that's always open.
  cells = [(54, 114), (54, 113), (53, 113), (53, 112)].map(((x, y)) => Cell { x, y })
  tab = set_out()
  for _ in 0..2 { tab.click("Zoom in") }
  at = pixel_on_chart(tab, 55.0, 112.5, scale: 7.0)
  reds = List.filled_by(5, count => {
    save_elsewhere(tab, sounded(cells[..count]))
    tab.color_at(css(".chart canvas"), at.x, at.y).r
  })

  expect reds[0] > reds[1] > reds[2] > reds[3] and reds[3] == reds[4]
}

// The color of each of these spots of column 56, and of the point halfway to the next one north.
fn colors_north(tab: BrowserTab, rows: [F64]) -> List<Text> {
  rows.flat_map(y => [y, y - 0.5]).map(y => color_on_chart(tab, 56.0, y, scale: 7.0))
}

test "the track is broken at low water, though it's been passed twice, and solid looking ahead" {
  there_and_back = List.filled(4, Act.pole(:north)) + List.filled(4, Act.pole(:south))
  tab = take_up(after(there_and_back + [:wait(550)]))
  for _ in 0..2 { tab.click("Zoom in") }
  expect text_of(tab, ".hour") == "Day 1, 16:18"
  expect colors_north(tab, [116.0, 115.0]) == ["paper", "violet", "paper", "violet"]

  // These spots were first entered on 24 inches. The flood has 22 at 19:06, and 26 at 19:30.
  tab.type("Look ahead", "168")
  expect colors_north(tab, [116.0, 115.0]) == ["paper", "violet", "paper", "violet"]
  tab.type("Look ahead", "192")
  expect colors_north(tab, [116.0, 115.0]) == ["violet", "violet", "violet", "violet"]
  expect colors_north(tab, [113.0]) == ["paper", "paper"]
}

test "the key explains the track, and gives each contour's depth" {
  expect set_out().texts(css(".key .lines"))
    == ["Track: proven on this tide not proven", "Contours: −12 12 36 72 in"]
}
