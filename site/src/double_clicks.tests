import json
import test_tabs { BrowserTab, css, wait }
import ./playing { after, chart_label, click_at, click_on_chart, set_out, take_up, text_of }
import ./rules/grid { Cell, Point }
import ./rules/voyage { Act }
import ./stored { journal_of, stored_voyage }

with test_tabs

type Hand = mouse | finger

// Space, Q and E, and two lengths north, which end at (56, 116) at 07:08.
const opening: List<Act> = [
  :cast(Cell { x: 56, y: 114 }),
  :cast(Cell { x: 54, y: 114 }),
  :cast(Cell { x: 58, y: 114 }),
  :pole(:north),
  :pole(:north),
]

// A mouse has a desktop's window, and a finger has an upright phone.
fn two_north(hand: Hand) -> BrowserTab {
  tab = take_up(after(opening), by_touch: hand == :finger)
  if hand == :finger { tab.resize(390, 844) } else { tab.resize(1280, 800) }
  tab
}

fn plan_for_start(tab: BrowserTab) {
  tab.click("Passage")
  tab.click("The start")
  expect tab.is_visible("Day 1, 07:10 at the latest")
}

// A place in the window.
fn middle_of(tab: BrowserTab, target: Str) -> Point {
  box = tab.bounding_box(target)
  Point { x: box.x + box.width / 2.0, y: box.y + box.height / 2.0 }
}

// Presses whatever is at a place in the window. A dialog covers it all, and a question covers that.
fn press_at(tab: BrowserTab, hand: Hand, at: Point) {
  layer = css(["html", "dialog", "dialog:not(.light)"][tab.count(css("dialog"))])
  page = tab.bounding_box(layer)
  match hand {
    :mouse => click_at(tab, layer, Point { x: at.x - page.x, y: at.y - page.y })
    :finger => {
      tab.finger_down(layer, at.x - page.x, at.y - page.y)
      tab.finger_up()
    }
  }
}

fn press_twice(tab: BrowserTab, hand: Hand, target: Str, gap: Duration = 200ms) {
  at = middle_of(tab, target)
  press_at(tab, hand, at)
  wait(gap)
  press_at(tab, hand, at)
}

// Where the boat comes to rest, and when.
fn resting(tab: BrowserTab) -> Text {
  wait(4s)
  boat = stored_voyage(tab).boat
  "({boat.x}, {boat.y}) {text_of(tab, ".hour")}"
}

test "a double click or tap on Go makes the passage, and nothing more" {
  set_time_limit(2m)
  hand = each(Hand.all)
  tab = two_north(hand)
  plan_for_start(tab)
  press_twice(tab, hand, "Go", gap: each(80ms, 200ms, 350ms))
  expect resting(tab) == "(56, 118) Day 1, 07:10"
}

test "a double click on Cancel or Close leaves the boat, and a click a second later steers it" {
  set_time_limit(2m)
  tab = two_north(:mouse)
  plan_for_start(tab)
  press_twice(tab, :mouse, "Cancel")
  expect resting(tab) == "(56, 116) Day 1, 07:08"
  tab.click("How to play")
  press_twice(tab, :mouse, "Close")
  wait(1s)
  expect text_of(tab, ".hour") == "Day 1, 07:08"
  click_on_chart(tab, 56.0, 115.0, boat: Point { x: 56.0, y: 116.0 })
  expect resting(tab) == "(56, 115) Day 1, 07:09"
}

test "a double click on Stop leaves the boat where one click does" {
  set_time_limit(2m)
  tab = two_north(:mouse)
  plan_for_start(tab)
  tab.click("Go")
  if each(false, true) { press_twice(tab, :mouse, "Stop") } else { tab.click("Stop") }
  expect resting(tab) == "(56, 116) Day 1, 07:08"
}

test "a press where Cancel was counts after a second, and one further off counts at once" {
  set_time_limit(2m)
  (gap, slip, counts) = each((1s, 0.0, true), (80ms, 50.0, true), (200ms, 30.0, false))
  tab = two_north(:mouse)
  plan_for_start(tab)
  at = middle_of(tab, "Cancel")
  press_at(tab, :mouse, at)
  wait(gap)
  press_at(tab, :mouse, at + Point { x: -slip, y: 0.0 })
  expect tab.has_text(css(".remark"), "Steering") == counts
}

test "a double click on Mute, whose icon changes, turns the sound off and on again" {
  tab = set_out()
  press_twice(tab, :mouse, "Mute")
  expect tab.is_visible("Mute")
}

test "a double click on Cast ahead casts twice" {
  tab = set_out()
  press_twice(tab, :mouse, "Cast ahead")
  expect text_of(tab, ".hour") == "Day 1, 07:04"
  expect chart_label(tab) == "Your chart, with 1 depth"
}

// Each thing that goes when it's pressed, after the buttons that bring it up.
const closers: List<List<Text>> = [
  ["Passage", "The start", "Go"],
  ["Passage", "Cancel"],
  ["Passage", "The start", "Go", "Stop"],
  ["How to play", "Close"],
  ["Log", "Close"],
  ["Another delta", "Stay here"],
  ["Another delta", "No. 2: Mud"],
  ["Another delta", "Start no. 1 again", "Cancel"],
  ["Another delta", "Start no. 1 again", "Tear it up"],
  ["Back to now"],
  ["Wait until 08:08, at 37 in"],
  ["Dismiss"],
]

// What the page shows after a control has been pressed so many times.
fn shown_after(hand: Hand, buttons: [Text], presses: Int) -> Text {
  // Delta no. 2 has a name, and a damaged chart brings up a notice.
  saved = `{"journals":[{"number":2,"name":"Mud","named_at":1},`
    + "mud,{json.encode(journal_of(1, after(opening), 0.0))}]}"
  tab = set_out(saved: saved, by_touch: hand == :finger)
  if hand == :finger { tab.resize(390, 844) } else { tab.resize(1280, 800) }
  last = buttons[buttons.size - 1]
  if last != "Dismiss" { tab.click("Dismiss") }
  tab.type("Look ahead", "60")
  for button in buttons[..buttons.size - 1] {
    wait(if button == "Go" { 0s } else { 1s })
    tab.click(button)
  }

  tab.hover(last)
  at = middle_of(tab, last)
  for press in 0..2 {
    if press < presses { press_at(tab, hand, at) }
    wait(200ms)
  }

  wait(2s)
  shown =
    "{tab.address()} {tab.count(css("dialog"))} {text_of(tab, ".hour, .remark, .passage, .tide")}"
  tab.close()
  shown
}

test "whatever a click or tap takes away, a double one does just what a single one does" {
  set_time_limit(2m)
  (hand, buttons) = (each(Hand.all), closers[each(0..closers.size)])
  expect shown_after(hand, buttons, 2) == shown_after(hand, buttons, 1)
}

test "a double click or tap beside a dialog closes it, and does nothing to what's there" {
  set_time_limit(2m)
  hand = each(Hand.all)
  tab = two_north(hand)
  if hand == :finger { tab.resize(1280, 800) }
  before = tab.screen()
  for (opener, target) in [
    ("Another delta", css(".lookout canvas")),
    ("Another delta", "Turn left"),
    ("Another delta", "Look ahead"),
    ("Another delta", "Download chart"),
    ("Log", css(".chart canvas")),
    ("Log", "Passage"),
  ] {
    box = tab.bounding_box(target)
    tab.click(opener)
    for _ in 0..2 {
      press_at(tab, hand, Point { x: box.x + box.width * 0.3, y: box.y + box.height * 0.8 })
      wait(200ms)
    }

    // The pointer moves off, so that no tip shows.
    tab.hover(css("h1"))
    wait(1s)
    expect (target, tab.screen()) == (target, before)
  }

  expect tab.downloads().is_empty()
}
