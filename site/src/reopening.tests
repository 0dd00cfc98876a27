// A voyage reopens as it was left.
import test_tabs { BrowserTab, css, wait }
import ./playing { hold_key, move_to, set_out, text_of }

with test_tabs

fn lie_of(tab: BrowserTab) -> Text { "{text_of(tab, ".heading")} at {text_of(tab, ".hour")}" }

// A quarter turn to the right.
fn turn(tab: BrowserTab) { hold_key(tab, "right", 1s) }

test "a turn on the spot is kept by a reload, and by a visit to another delta" {
  set_time_limit(2m)
  tab = set_out()
  tab.press("space")
  wait(2s)
  turn(tab)
  tab.reload()
  expect lie_of(tab) == "Heading east at Day 1, 07:02"
  expect tab.name_of(css(".chart canvas")) == "Your chart, with 1 depth"
  turn(tab)
  move_to(tab, 2)
  move_to(tab, 1)
  expect lie_of(tab) == "Heading south at Day 1, 07:02"
}
