import test_tabs { BrowserTab, becomes_true, css, wait }
import ./playing {
  after, chart_label, click_on_chart, click_view, color_on_chart, far_water, hold_key,
  hour_and_depths, move_to, pixel_ahead, set_out, take_up, text_of, too_far,
}
import ./rules/grid { Cell, Direction, Point }
import ./rules/old_hand { explore }
import ./rules/voyage { Act, Voyage }
import ./stored { save_elsewhere, stored_voyage, wait_for_save }

with test_tabs

const four_north = List.filled(4, Act.pole(:north))
const no_plan = "Choose a goal, or click your track on the chart."

fn terms(tab: BrowserTab) -> Text { text_of(tab, ".terms p") }

fn plan_for_start(tab: BrowserTab) {
  tab.press("p")
  tab.click("The start")
}

test "at first the only goal is the start, and the boat is there" {
  tab = set_out()
  tab.press("p")
  expect text_of(tab, ".goals button") == "The start" and terms(tab) == no_plan
  tab.click("The start")
  expect terms(tab) == "The start: you're there already." and tab.is_disabled("Go")
  expect text_of(tab, ".hour") == "Day 1, 07:00"
}

test "Escape or Cancel closes the plan, and then a click on the chart is for the pilot again" {
  set_time_limit(2m)
  tab = take_up(after(four_north))
  tab.click("Passage")
  tab.click("The start")
  expect terms(tab) == "The start: 4 lengths | Day 1, 07:08 at best | Day 1, 07:08 at the latest"
  if each(true, false) { tab.press("escape") } else { tab.click("Cancel") }
  expect terms(tab) == ""
  click_on_chart(tab, 56.0, 110.0)
  expect tab.has_text(css(".remark"), "no way there")
  tab.press("p")
  expect terms(tab) == no_plan and text_of(tab, ".hour") == "Day 1, 07:04"
}

test "a cast drops a plan that goes back round, and the new one goes straight across" {
  set_time_limit(2m)
  ways: List<Direction> = [:north, :north, :north, :west, :west, :south, :south, :south]
  tab = take_up(after(ways.map(way => Act.pole(way))), heading: 1.57)
  for _ in 0..2 { tab.click("Zoom in") }
  boat = Point { x: 54.0, y: 118.0 }
  plan_for_start(tab)
  expect terms(tab) == "The start: 8 lengths | Day 1, 07:16 at best | Day 1, 07:16 at the latest"

  // These are just beside the middle of the way round, and of the way across.
  points = [(55.0, 115.13), (55.4, 118.13)]
  expect points.map(((x, y)) => color_on_chart(tab, x, y, scale: 7.0, boat: boat) == "yellow")
    == [true, false]

  // This is just beyond the bow, at (55, 118).
  click_view(tab, pixel_ahead(tab, 0.76))
  expect terms(tab) == no_plan
  tab.click("The start")
  expect terms(tab) == "The start: 2 lengths | Day 1, 07:12 at best | Day 1, 07:12 at the latest"
  expect points.map(((x, y)) => color_on_chart(tab, x, y, scale: 7.0, boat: boat) == "yellow")
    == [false, true]
}

type Change = poling | waiting | other_tab

test "any change to the voyage drops the plan, but turning or looking ahead doesn't" {
  set_time_limit(2m)
  tab = take_up(after(four_north))
  plan_for_start(tab)
  hold_key(tab, "left", 250ms)
  tab.type("Look ahead", "12")
  expect terms(tab).starts_with("The start: 4 lengths")
  match each(Change.poling, :waiting, :other_tab) {
    :poling => hold_key(tab, "up", 500ms)
    :waiting => tab.click("Wait until 07:16, at 27 in")
    :other_tab => save_elsewhere(tab, after([:wait(4)]))
  }

  wait(1s)
  expect terms(tab) == no_plan and tab.is_disabled("Go")
}

test "opening Passage stops the clock, and another delta closes it" {
  tab = set_out()
  tab.click("Wait for low water at 16:18")
  wait(500ms)
  tab.press("p")
  stopped = text_of(tab, ".hour")
  wait(1s)
  expect text_of(tab, ".hour") == stopped and terms(tab) == no_plan
  move_to(tab, 2)
  expect terms(tab) == ""
}

test "a finished voyage has seven goals" {
  set_time_limit(2m)
  tab = take_up(explore(1, 6))
  tab.press("p")
  expect tab.texts(css(".goals button")) == [
    "The start", "Saltpost", "Lantern End", "Eel Landing", "Mullet Stairs", "Egret Rest",
    "The open sea",
  ]
  tab.click("The open sea")
  expect terms(tab) == "The open sea: you're there already."
  tab.click("Saltpost")
  expect terms(tab) == "Saltpost: 155 lengths | Day 3, 13:26 at best | Day 4, 01:03 at the latest"
  tab.click("The start")
  expect terms(tab) == "The start: 169 lengths | Day 3, 13:40 at best | Day 4, 01:17 at the latest"
}

// Gives the hour at which the passage ends.
fn sail_out(tab: BrowserTab, longest: Duration = 10s) -> Text {
  expect becomes_true(longest, () => not tab.is_visible("Stop"))
  text_of(tab, ".hour")
}

// The voyage, once it has been saved.
fn saved(tab: BrowserTab) -> Voyage {
  wait_for_save()
  stored_voyage(tab)
}

// Opens the page at 16:18, after these moves.
fn at_low_water(moves: [Act]) -> BrowserTab { take_up(after(moves + [:wait(558 - moves.size)])) }

test "Go takes the boat back over its track with no cast, and says when it has arrived" {
  set_time_limit(2m)
  tab = set_out()
  hold_key(tab, "up", 1500ms)
  plan_for_start(tab)
  tab.click("Go")
  expect terms(tab) == "The start: Day 1, 07:08 at the latest | Under way"
  expect sail_out(tab) == "Day 1, 07:08" and chart_label(tab) == "Your chart, with 0 depths"
  expect text_of(tab, ".remark")
    == "The start: you've arrived. It's Day 1, 07:08, and the promise was Day 1, 07:08."
}

test "at low water he casts his way home, and then a click on the chart plans the way back" {
  set_time_limit(2m)
  tab = at_low_water(four_north)
  keeps_sounding = each(false, true)
  if keeps_sounding { tab.press("k") }

  // A broken track has a gap at each spot.
  for _ in 0..2 { tab.click("Zoom in") }
  boat = Point { x: 56.0, y: 114.0 }
  expect color_on_chart(tab, 56.0, 117.0, scale: 7.0, boat: boat) == "paper"
  tab.type("Look ahead", "192")
  expect color_on_chart(tab, 56.0, 117.0, scale: 7.0, boat: boat) == "violet"

  plan_for_start(tab)
  expect terms(tab) == "The start: 4 lengths | Day 1, 16:22 at best | Day 1, 19:26 at the latest"
  tab.click("Go")
  expect sail_out(tab) == "Day 1, 16:30"
  expect tab.attribute("Keep sounding", "aria-pressed") == "{keeps_sounding}"
  expect saved(tab).log
      .map(entry => "{tide.clock(entry.minute)} {entry.cell.y} {entry.corrected()}")
    == ["16:18 115 67", "16:21 116 84", "16:24 117 89", "16:27 118 94"]

  tab.reload()
  expect hour_and_depths(tab) == "Day 1, 16:30. Your chart, with 4 depths"
  tab.press("p")
  click_on_chart(tab, 56.0, 110.0)
  wait(1s)
  expect text_of(tab, ".hour") == "Day 1, 16:30"
  expect terms(tab)
    == "Your track at (56, 114): 4 lengths | Day 1, 16:34 at best | Day 1, 16:34 at the latest"

  // The track is solid between the dashes of a broken one.
  tab.press("escape")
  for _ in 0..2 { tab.click("Zoom in") }
  expect color_on_chart(tab, 56.0, 114.1, scale: 7.0) == "violet"
}

const round_the_shoal = List.filled(4, Act.pole(:east)) + [:pole(:south)]

// Goes as far as the wait at (60, 119).
fn wait_at_the_shoal() -> BrowserTab {
  tab = at_low_water(round_the_shoal)
  plan_for_start(tab)
  expect terms(tab) == "The start: 5 lengths | Day 1, 16:23 at best | Day 1, 19:32 at the latest"
  tab.click("Go")
  expect becomes_true(2s, () => not text_of(tab, ".hour").contains("16:"))
  expect terms(tab) == "The start: Day 1, 19:32 at the latest | Waiting for the tide until 19:01"
  expect text_of(tab, ".remark") == "16:18 · 16 in on the line − 0 of tide = 16 on the chart"
  tab
}

test "he waits for a shoal, says until when, and doesn't strike it" {
  set_time_limit(2m)
  tab = wait_at_the_shoal()
  expect sail_out(tab) == "Day 1, 19:14" and chart_label(tab) == "Your chart, with 5 depths"
  expect saved(tab).groundings.is_empty()
}

test "a stranded boat can begin a passage" {
  set_time_limit(2m)
  tab = at_low_water(round_the_shoal[..4])
  plan_for_start(tab)
  expect terms(tab) == "The start: 4 lengths | Day 1, 16:22 at best | Day 1, 19:26 at the latest"
  tab.click("Go")
  expect sail_out(tab) == "Day 1, 19:11" and chart_label(tab) == "Your chart, with 4 depths"
}

type Stopper =
  | escape
  | button
  | cast
  | far_cast
  | steering
  | chart
  | dialog
  | planning
  | reload
  | other_tab

test "each thing that ends a passage stops the clock, and leaves the boat where it is" {
  set_time_limit(5m)
  tab = wait_at_the_shoal()
  match each(Stopper.all) {
    :escape => tab.press("escape")
    :button => tab.click("Stop")
    :cast => tab.press("space")
    :far_cast => {
      click_view(tab, far_water(tab))
      expect text_of(tab, ".remark") == too_far
    }
    :steering => tab.press("left")
    :chart => click_on_chart(tab, 56.0, 110.0)
    :dialog => tab.click("Log")
    :planning => tab.press("p")
    :reload => tab.reload()
    :other_tab => save_elsewhere(tab, after(round_the_shoal + [:wait(555)]))
  }

  stopped = text_of(tab, ".hour")
  expect saved(tab).boat == Cell { x: 60, y: 119 }
  expect text_of(tab, ".hour") == stopped and tab.count(css(".promise")) == 0
}

test "one Escape is enough, with the pointer on Passage or the focus on the tide or the chart" {
  set_time_limit(2m)
  tab = at_low_water(round_the_shoal)
  plan_for_start(tab)
  tab.hover("Passage")
  wait(500ms)
  tab.press_in("Look ahead", "escape")
  expect terms(tab) == ""

  plan_for_start(tab)
  tab.click("Go")
  wait(500ms)
  expect tab.is_visible("Stop")
  tab.press_in(css(".chart canvas"), "escape")
  expect terms(tab) == "" and text_of(tab, ".remark") == "You break off the passage."
}

test "Escape doesn't stop the pilot" {
  tab = set_out()
  for key in ["space", "q"] { tab.press(key) }
  click_on_chart(tab, 54.0, 114.0)
  tab.press("escape")
  wait(2s)
  expect text_of(tab, ".hour") == "Day 1, 07:10"
}

test "by keyboard alone, the old hand gets home from the sea within the promise" {
  set_time_limit(5m)
  tab = take_up(explore(1, 6))
  places = text_of(tab, ".places li")
  tab.press("p")
  tab.press("enter")
  for _ in 0..7 { tab.press("tab") }
  expect tab.is_focused("Go")
  tab.press("enter")
  expect terms(tab).starts_with("The start: Day 4, 01:17 at the latest")
  expect sail_out(tab, longest: 3m) <= "Day 4, 01:17"
  trip = saved(tab)
  expect trip.boat == trip.delta.start and trip.groundings.is_empty()
  expect text_of(tab, ".places li") == places
}

test "finding a place ends a passage, as it stops the pilot" {
  set_time_limit(2m)

  // The boat goes round (72, 102), which is within hail of Saltpost, and then sounds it.
  var trip = explore(1, 1, short_by: 4)
  for way in [Direction.west, :south, :south, :east] { _ = trip.perform(:pole(way)) }
  _ = trip.perform(:cast(Cell { x: 72, y: 102 }))
  tab = take_up(trip)
  tab.press("p")
  click_on_chart(tab, 72.0, 101.0, boat: trip.boat.middle())
  expect terms(tab).starts_with("Your track at (72, 101): 2 lengths")
  tab.click("Go")
  _ = sail_out(tab)
  expect text_of(tab, ".landfall h2") == "Saltpost" and saved(tab).boat == Cell { x: 72, y: 102 }
  expect text_of(tab, ".remark") == "You break off the passage."
}

// Each has to be wholly on the screen, and clear of the others.
fn expect_together(tab: BrowserTab, selectors: [Text], width: Int, height: Int) {
  wait(250ms)
  boxes = selectors.flat_map(selector => tab.bounding_boxes(css(selector)))
  expect boxes.size >= selectors.size
  for index, box in boxes {
    // A page scrolls by whole pixels.
    expect box.x >= 0.0 and box.x + box.width <= F64(width)
    expect box.y > -1.0 and box.y + box.height < F64(height + 1)
    expect not boxes[..index].any(other => other.overlaps(box))
  }
}

test "on a phone either way up, the hours, Go and the chart show together, and then the promise" {
  set_time_limit(5m)
  tab = take_up(explore(1, 6), by_touch: true)
  for (long, short) in [(568, 320), (667, 375), (740, 360), (844, 390), (956, 440)] {
    for (width, height) in [(long, short), (short, long)] {
      tab.resize(width, height)
      tab.hover(css(".places li:last-child"))
      tab.tap("Passage")
      tab.tap("The start")
      expect_together(tab, [".terms p", ".planner button", ".chart"], width, height)
      tab.tap("Go")
      expect_together(tab, [".terms p", ".promise button", ".chart", ".remark"], width, height)
      tab.tap("Stop")
    }
  }
}

test "How to play tells of passages" {
  tab = set_out()
  tab.click("How to play")
  expect tab.is_visible("Go back safely.") and tab.is_visible("Plan a passage")
}
