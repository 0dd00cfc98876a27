import test_tabs { BrowserTab, css, wait }
import ./playing {
  after, click_on_chart, color_on_chart, hold_key, move_to, save_elsewhere, set_out, take_up,
  text_of,
}
import ./rules/grid { Cell, Direction, Point }
import ./rules/old_hand { explore }
import ./rules/voyage { Act }

with test_tabs

const four_north = List.filled(4, Act.pole(:north))
const no_plan = "Choose a goal, or click your track on the chart."

fn terms(tab: BrowserTab) -> Text { text_of(tab, ".terms p") }

fn plan_for_start(tab: BrowserTab) {
  tab.press("p")
  tab.click("The start")
}

test "at first the only goal is the start, and the boat is there" {
  tab = set_out()
  tab.press("p")
  expect text_of(tab, ".goals button") == "The start" and terms(tab) == no_plan
  tab.click("The start")
  expect terms(tab) == "The start: you're there already."
  expect text_of(tab, ".hour") == "Day 1, 07:00"
}

test "Escape or Cancel closes the plan, and then a click on the chart is for the pilot again" {
  tab = take_up(after(four_north))
  tab.click("Passage")
  tab.click("The start")
  expect terms(tab) == "The start: 4 lengths | Day 1, 07:08 at best | Day 1, 07:08 at the latest"
  if each(true, false) { tab.press("escape") } else { tab.click("Cancel") }
  expect terms(tab) == ""
  click_on_chart(tab, 56.0, 110.0)
  expect tab.has_text(css(".remark"), "no way there")
  tab.press("p")
  expect terms(tab) == no_plan and text_of(tab, ".hour") == "Day 1, 07:04"
}

test "a cast drops a plan that goes back round, and the new one goes straight across" {
  set_time_limit(2m)
  ways: List<Direction> = [:north, :north, :north, :west, :west, :south, :south, :south]
  tab = take_up(after(ways.map(way => Act.pole(way))), heading: 1.57)
  for _ in 0..2 { tab.click("Zoom in") }
  boat = Point { x: 54.0, y: 118.0 }
  plan_for_start(tab)
  expect terms(tab) == "The start: 8 lengths | Day 1, 07:16 at best | Day 1, 07:16 at the latest"

  // These are just beside the middle of the way round, and of the way across.
  points = [(55.0, 115.13), (55.4, 118.13)]
  expect points.map(((x, y)) => color_on_chart(tab, x, y, scale: 7.0, boat: boat) == "yellow")
    == [true, false]

  // The spot next to the boat is just beyond its bow.
  view = css(".lookout canvas")
  box = tab.bounding_box(view)
  tab.point_at(view, box.width / 2.0, box.height * 0.85)
  tab.pointer_down()
  tab.pointer_up()
  expect terms(tab) == no_plan
  tab.click("The start")
  expect terms(tab) == "The start: 2 lengths | Day 1, 07:12 at best | Day 1, 07:12 at the latest"
  expect points.map(((x, y)) => color_on_chart(tab, x, y, scale: 7.0, boat: boat) == "yellow")
    == [false, true]
}

type Change = poling | waiting | other_tab

test "any change to the voyage drops the plan, but turning or looking ahead doesn't" {
  set_time_limit(2m)
  tab = take_up(after(four_north))
  plan_for_start(tab)
  hold_key(tab, "left", 250ms)
  tab.type("Look ahead", "12")
  expect terms(tab).starts_with("The start: 4 lengths")
  match each(Change.poling, :waiting, :other_tab) {
    :poling => hold_key(tab, "up", 500ms)
    :waiting => tab.click("Wait until 07:16, at 27 in")
    :other_tab => save_elsewhere(tab, after([:wait(4)]))
  }

  wait(1s)
  expect terms(tab) == no_plan
}

test "opening Passage stops the clock, and another delta closes it" {
  tab = set_out()
  tab.click("Wait for low water at 16:18")
  wait(500ms)
  tab.press("p")
  stopped = text_of(tab, ".hour")
  wait(1s)
  expect text_of(tab, ".hour") == stopped and terms(tab) == no_plan
  move_to(tab, 2)
  expect terms(tab) == ""
}

test "a finished voyage has seven goals" {
  set_time_limit(2m)
  tab = take_up(explore(1, 6))
  tab.press("p")
  expect tab.texts(css(".goals button")) == [
    "The start", "Saltpost", "Lantern End", "Eel Landing", "Mullet Stairs", "Egret Rest",
    "The open sea",
  ]
  tab.click("The open sea")
  expect terms(tab) == "The open sea: you're there already."
  tab.click("Saltpost")
  expect terms(tab) == "Saltpost: 155 lengths | Day 3, 13:26 at best | Day 4, 01:03 at the latest"
  tab.click("The start")
  expect terms(tab) == "The start: 169 lengths | Day 3, 13:40 at best | Day 4, 01:17 at the latest"
}
