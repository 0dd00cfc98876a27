// Casts from near the edge of the paper.
import test_tabs { BrowserTab, css, wait }
import ./playing { hold_key, take_up, text_of }
import ./rules/grid { Cell }
import ./rules/old_hand { explore }

with test_tabs

const too_far = "The line won't reach that far."
const off_paper = "That's beyond the edge of your chart."

fn hour_and_depths(tab: BrowserTab) -> Text {
  "{text_of(tab, ".hour")}. {tab.name_of(css(".chart canvas"))}"
}

fn click_view(tab: BrowserTab, x: F64, y: F64) {
  tab.point_at(css(".lookout canvas"), x, y)
  tab.pointer_down()
  tab.pointer_up()
}

// Facing north from (73, 6).
fn at_the_sea() -> BrowserTab {
  trip = explore(1, 6)
  expect trip.boat == Cell { x: 73, y: 6 }
  tab = take_up(trip)
  tab.resize(1280, 800)
  tab
}

test "at the sea, a click just under the horizon is out of reach" {
  set_time_limit(2m)
  tab = at_the_sea()
  (before, box) = (hour_and_depths(tab), tab.bounding_box(css(".lookout canvas")))
  click_view(tab, 376.0 - box.x, 262.0 - box.y)
  expect text_of(tab, ".remark") == too_far and hour_and_depths(tab) == before
}

test "Space sounds the last row of the paper, and no key sounds beyond it" {
  set_time_limit(2m)
  tab = at_the_sea()
  hold_key(tab, "up", 750ms)
  expect text_of(tab, ".hour") == "Day 3, 10:53"
  tab.press("space")
  expect tab.has_text(css(".remark"), "= 217 on") and text_of(tab, ".hour") == "Day 3, 10:55"
  hold_key(tab, "up", 750ms)
  expect text_of(tab, ".hour") == "Day 3, 10:57"
  before = hour_and_depths(tab)
  for key in ["space", "q"] {
    tab.press(key)
    expect (key, text_of(tab, ".remark"), hour_and_depths(tab)) == (key, off_paper, before)
  }
}
