import test_tabs { BrowserTab, css, wait }
import ./rules/compass
import ./rules/old_hand { explore }
import ./playing { set_out, take_up, text_of }

with test_tabs

test "the boatman looks out on brown water under a blue sky" {
  tab = set_out()
  sky = tab.color_at(css(".lookout canvas"), 20.0, 3.0)
  water = tab.color_at(css(".lookout canvas"), 200.0, 400.0)
  expect sky.b > sky.r and water.r > water.g > water.b
}

test "at the start there's word of one village, and nothing is found" {
  tab = set_out()

  // The boat is at column 56 of row 118, and Saltpost is at column 75 of row 102.
  expect text_of(tab, ".places .rumored") == "Saltpost said to lie north-east"
  expect tab.count(css(".places li"), showing: "no word yet") == 5
  expect tab.count(css(".places .found")) == 0
}

// Opens a voyage that's nearly at its last place, and poles the rest of the way.
fn arrive(places: Size) -> BrowserTab {
  trip = explore(1, places, short_by: 5)
  goal = trip.delta.places[places - 1].site.cell
  tab = take_up(trip, heading: compass.bearing(trip.boat.middle(), goal.middle()))
  expect tab.count(css(".places .found")) == places - 1
  tab.key_down("up")
  wait(2500ms)
  tab.key_up("up")
  tab
}

test "a village greets the boat, and gives word of the next" {
  tab = arrive(1)
  expect text_of(tab, ".landfall h2") == "Saltpost"
  expect text_of(tab, ".places .found") == "Saltpost {text_of(tab, ".hour")}"
  expect text_of(tab, ".places .rumored") == "Lantern End said to lie west"
  wait(7s)
  expect text_of(tab, ".landfall h2") == ""
}

test "opening the help stops the boat, and keys do nothing until it's closed" {
  tab = set_out()
  tab.key_down("up")
  tab.click("How to play")
  tab.press("q")
  wait(1s)
  expect tab.is_visible("How to sound a delta") and text_of(tab, ".hour") == "Day 1, 07:00"
  tab.press("escape")
  tab.press("q")
  expect text_of(tab, ".hour") == "Day 1, 07:02"
}
