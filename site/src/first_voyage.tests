// The first voyage that README.md shows, step by step. If either changes, change the other.
import test_tabs { wait }
import ./playing { after, click_on_chart, set_out, take_up, tear_up, text_of }
import ./rules/grid { Cell }
import ./stored { stored_voyage, wait_for_save }

with test_tabs

test "the first voyage goes just as README.md says" {
  set_time_limit(2m)
  has_sailed_there = each(false, true)
  tab = if has_sailed_there { take_up(after([:wait(60)]), heading: 2.0) } else { set_out() }
  tab.resize(1280, 800)
  if has_sailed_there { tear_up(tab) }
  expect tab.address() == "/?delta=1" and text_of(tab, ".hour") == "Day 1, 07:00"
  tab.press("space")
  expect text_of(tab, ".remark") == "07:00 · 65 in on the line − 24 of tide = 41 on the chart"
  tab.press("q")
  expect text_of(tab, ".remark") == "07:02 · 111 in on the line − 24 of tide = 87 on the chart"

  // The 87 is at (54, 114).
  click_on_chart(tab, 54.0, 114.0)
  expect text_of(tab, ".remark") == "Steering by your chart."
  wait(2s)
  expect text_of(tab, ".hour") == "Day 1, 07:10"
  wait_for_save()
  expect stored_voyage(tab).boat == Cell { x: 54, y: 114 }

  tab.click("Passage")
  tab.click("The start")
  expect text_of(tab, ".terms p")
    == "The start: 6 lengths | Day 1, 07:16 at best | Day 1, 07:16 at the latest"
  tab.click("Go")
  wait(4s)
  expect text_of(tab, ".remark")
    == "The start: you've arrived. It's Day 1, 07:16, and the promise was Day 1, 07:16."
  expect text_of(tab, ".places .rumored") == "Saltpost said to lie north-east"
}
