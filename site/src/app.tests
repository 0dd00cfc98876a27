import test_tabs { BrowserTab, css, wait }
import ./playing {
  after, color_on_chart, download_chart, hold_key, move_to, name_chart, set_out, take_up, text_of,
}
import ./rules/compass
import ./rules/old_hand { explore }
import ./rules/voyage { Act }
import ./stored { journal_of, shelf_text }

with test_tabs

test "the boatman looks out on brown water under a blue sky" {
  tab = set_out()
  sky = tab.color_at(css(".lookout canvas"), 20.0, 3.0)
  water = tab.color_at(css(".lookout canvas"), 200.0, 400.0)
  expect sky.b > sky.r and water.r > water.g > water.b
}

test "at the start there's word of one village, and nothing is found" {
  tab = set_out()

  // The boat is at column 56 of row 118, and Saltpost is at column 75 of row 102.
  expect text_of(tab, ".places .rumored") == "Saltpost said to lie north-east"
  expect tab.count(css(".places li"), showing: "no word yet") == 5
  expect tab.count(css(".places .found")) == 0
}

// Opens a voyage that's nearly at its last place, and poles the rest of the way.
fn arrive(places: Size) -> BrowserTab {
  trip = explore(1, places, short_by: 5)
  goal = trip.delta.places[places - 1].site.cell
  tab = take_up(trip, heading: compass.bearing(trip.boat.middle(), goal.middle()))
  expect tab.count(css(".places .found")) == places - 1
  tab.key_down("up")
  wait(2500ms)
  tab.key_up("up")
  tab
}

test "a village greets the boat, and gives word of the next" {
  tab = arrive(1)
  expect text_of(tab, ".landfall h2") == "Saltpost"
  expect text_of(tab, ".places .found") == "Saltpost {text_of(tab, ".hour")}"
  expect text_of(tab, ".places .rumored") == "Lantern End said to lie west"
  wait(7s)
  expect text_of(tab, ".landfall h2") == ""
}

test "opening the help stops the boat, and keys do nothing until it's closed" {
  tab = set_out()
  tab.key_down("up")
  tab.click("How to play")
  tab.press("q")
  wait(1s)
  expect tab.is_visible("How to sound a delta") and text_of(tab, ".hour") == "Day 1, 07:00"
  tab.press("escape")
  tab.press("q")
  expect text_of(tab, ".hour") == "Day 1, 07:02"
}

test "the last landfall ends the voyage once, and only then is the true bed on show" {
  set_time_limit(2m)
  expect not take_up(explore(1, 5)).is_visible("Show the true bed")
  tab = arrive(6)
  wait(3s)
  soundings = explore(1, 6, short_by: 5).log.size
  expect tab.texts(css(".tally dd")) == [text_of(tab, ".hour"), "{soundings}", "0"]
  tab.click("See my chart")
  expect color_on_chart(tab, 20.0, 4.0, scale: 1.0) == "paper"
  tab.click("Show the true bed")
  expect color_on_chart(tab, 20.0, 4.0, scale: 1.0) == "blue"

  move_to(tab, 2)
  expect color_on_chart(tab, 56.0, 115.0) == "paper"
  tab.visit("/?delta=1")
  wait(4s)
  expect tab.count(css(".tally")) == 0 and tab.count(css(".places .found")) == 6
}

test "the ending gives the hour of the last landfall, though the clock has moved since" {
  set_time_limit(2m)
  tab = arrive(6)
  landed = text_of(tab, ".hour")
  tab.click(css(".waits button", showing: "low water"))
  wait(3s)
  expect text_of(tab, ".hour") != landed and tab.texts(css(".tally dd"))[0] == landed
}

test "the ending waits until a question about tearing up the chart has been answered" {
  set_time_limit(2m)
  tab = arrive(6)
  tab.click("Another delta")
  tab.click("Start no. 1 again")
  wait(8s)
  expect not tab.is_visible("The delta is charted")
  tab.click("Cancel")
  tab.click("Stay here")
  wait(3250ms)
  tab.click("See my chart")
  wait(4s)
  expect not tab.is_visible("The delta is charted")
}

test "a delta, finished or not, opens as it would after a reload, whatever was done in the last" {
  set_time_limit(2m)
  journals = [journal_of(1, explore(1, 6), 0.0), journal_of(2, explore(2, each(1, 6)), 0.0)]
  saved = shelf_text(journals)
  tab = set_out(saved: saved)
  tab.press("space")
  tab.type("Look ahead", "60")
  for button in ["Show the true bed", "Zoom in", "Zoom in"] { tab.click(button) }
  move_to(tab, 2)
  shown = tab.screen()
  tab.reload()
  expect shown == tab.screen()
}

test "the chart downloads as a picture, whose file has the delta's number, named or not" {
  set_time_limit(2m)
  tab = set_out()
  if each(false, true) { name_chart(tab, "Heron Reach") }
  file = download_chart(tab)
  expect tab.downloads().size == 1
  expect file.name == "delta-1.png" and file.body[1..].starts_with("PNG")
  expect file.body.be32(16) == 2340 and file.body.be32(20) == 2660
}

test "the page fits a phone" {
  tab = set_out()
  tab.resize(360, 740)
  expect not tab.overflows_horizontally(css("html"))
}

// The view, the nine buttons and the chart have to be on the screen, apart, and fit to use.
fn expect_playable(tab: BrowserTab, width: Int, height: Int) {
  tab.resize(width, height)
  wait(250ms)
  (canvases, buttons) =
    (tab.bounding_boxes(css("canvas")), tab.bounding_boxes(css(".controls button")))
  expect canvases.size == 2 and canvases.all(box => box.width >= 200.0 and box.height >= 140.0)
  expect buttons.size == 9 and buttons.all(box => box.width >= 34.0 and box.height >= 42.0)
  boxes = canvases + buttons
  for index, box in boxes {
    expect box.x >= 0.0 and box.x + box.width <= F64(width)
    expect box.y >= 0.0 and box.y + box.height <= F64(height)
    expect not boxes[..index].any(other => other.overlaps(box))
  }

  expect not tab.overflows_horizontally(css("html"))
}

test "a phone that's held sideways shows the view, the buttons and the chart together" {
  set_time_limit(2m)
  expect_playable(take_up(explore(1, 1)), 844, 390)
}

test "every size of phone can play either way up, and can scroll to the tide and the places" {
  set_time_limit(2m)

  // A finished chart has the longest key, and running aground makes the longest remark.
  tab = take_up(
    if each(true, false) { explore(1, 6) } else { after(List.filled(4, Act.pole(:east))) },
    heading: 1.57,
  )
  hold_key(tab, "up", 1s)
  for (long, short) in [(568, 320), (667, 375), (740, 360), (844, 340), (915, 412), (956, 440)] {
    expect_playable(tab, long, short)
  }

  for (long, short) in [(800, 360), (844, 390), (932, 430)] { expect_playable(tab, short, long) }

  tab.resize(844, 390)
  tab.hover(css(".places li:last-child"))
  tab.click(css(".waits button", showing: "high water"))
  expect tab.has_text(css(".remark"), "watch the tide")
}

test "the sound stays off after a reload" {
  tab = set_out()
  tab.click("Mute")
  tab.reload()
  expect tab.is_visible("Unmute")
}

test "the page survives random use" {
  set_time_limit(5m)
  set_out().run_random_steps(40)
}
