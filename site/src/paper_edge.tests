// Casts and moves near the edge of the paper.
import test_tabs { BrowserTab, css, wait }
import ./playing { click_view, hold_key, hour_and_depths, pixel_in_view, take_up, text_of, too_far }
import ./rules/grid { Cell, Point }
import ./rules/old_hand { explore }
import ./stored { stored_voyage }

with test_tabs

const off_paper = "That's beyond the edge of your chart."

// Facing north from (73, 6).
fn at_the_sea() -> BrowserTab {
  trip = explore(1, 6)
  expect trip.boat == Cell { x: 73, y: 6 }
  tab = take_up(trip)
  tab.resize(1280, 800)
  tab
}

test "at the sea, a click just under the horizon is out of reach" {
  set_time_limit(2m)
  tab = at_the_sea()
  (before, box) = (hour_and_depths(tab), tab.bounding_box(css(".lookout canvas")))
  click_view(tab, Point { x: 376.0 - box.x, y: 262.0 - box.y })
  expect text_of(tab, ".remark") == too_far and hour_and_depths(tab) == before
}

test "Space sounds the last row of the paper, and no key sounds beyond it" {
  set_time_limit(2m)
  tab = at_the_sea()
  hold_key(tab, "up", 750ms)
  expect text_of(tab, ".hour") == "Day 3, 10:53"
  tab.press("space")
  expect tab.has_text(css(".remark"), "= 217 on") and text_of(tab, ".hour") == "Day 3, 10:55"
  hold_key(tab, "up", 750ms)
  expect text_of(tab, ".hour") == "Day 3, 10:57"
  before = hour_and_depths(tab)
  for key in ["space", "q"] {
    tab.press(key)
    expect (key, text_of(tab, ".remark"), hour_and_depths(tab)) == (key, off_paper, before)
  }
}

test "by any edge, a click sounds the very spot, or is refused for the right reason" {
  set_time_limit(3m)
  boat = each(Cell { x: 1, y: 4 }, Cell { x: 110, y: 6 }, Cell { x: 73, y: 0 })
  var trip = explore(1, 6)
  while trip.boat.x != boat.x {
    expect trip.perform(:pole(if trip.boat.x < boat.x { :east } else { :west })) == :moved
  }

  while trip.boat != boat { expect trip.perform(:pole(:north)) == :moved }
  tab = take_up(trip)
  var sounded = List<Cell>()
  for ahead in [4, 5, 6, 7, 8, 30] {
    for across in [-4, -2, 0, 1, 4] {
      (x, y) = (boat.x + across, boat.y - ahead)
      click_view(tab, pixel_in_view(tab, F64(x), F64(y), boat: boat.middle()))
      if ahead * ahead + across * across > 49 {
        expect (x, y, text_of(tab, ".remark")) == (x, y, too_far)
      } else if Cell.at(x, y) is some(cell) {
        sounded.push(cell)
      } else {
        expect (x, y, text_of(tab, ".remark")) == (x, y, off_paper)
      }
    }
  }

  tab.reload()
  saved = stored_voyage(tab)
  expect saved.log[trip.log.size..].map(entry => entry.cell) == sounded
  expect saved.minute == trip.minute + 2 * sounded.size
}

test "the boat stops at the paper's edge, and loses no time there" {
  set_time_limit(2m)
  var trip = explore(1, 6)
  for _ in 0..6 { _ = trip.perform(:pole(:north)) }
  expect trip.boat == Cell { x: 73, y: 0 }
  tab = take_up(trip)
  hold_key(tab, "up", 1s)
  expect text_of(tab, ".remark") == "Your paper ends here. Turn back to the delta."
  expect text_of(tab, ".hour") == "Day 3, 10:57"
}
