// What stops a wait, the pilot or a passage, and what's said when the boat can't go.
import test_tabs { BrowserTab, wait }
import ./playing {
  after, click_on_chart, click_view, far_water, set_out, take_up, text_of, too_far,
}
import ./rules/voyage { Act }

with test_tabs

fn cast_too_far(tab: BrowserTab) {
  click_view(tab, far_water(tab))
  expect text_of(tab, ".remark") == too_far
}

test "a cast that's out of reach doesn't stop the pilot" {
  tab = set_out()
  for key in ["space", "q"] { tab.press(key) }
  click_on_chart(tab, 54.0, 114.0)
  wait(500ms)
  expect text_of(tab, ".hour") < "Day 1, 07:10"
  cast_too_far(tab)
  wait(2s)
  expect text_of(tab, ".hour") == "Day 1, 07:10"
}

test "a cast that's out of reach ends a wait" {
  tab = set_out()
  tab.click("Wait for low water at 16:18")
  wait(500ms)
  cast_too_far(tab)
  stopped = text_of(tab, ".hour")
  wait(1s)
  expect stopped.starts_with("Day 1, 08:") and text_of(tab, ".hour") == stopped
}

test "a click on the boat's own spot takes no time" {
  tab = set_out()
  click_on_chart(tab, 56.0, 118.0)
  wait(500ms)
  expect text_of(tab, ".remark") == "You're there already."
  expect text_of(tab, ".hour") == "Day 1, 07:00"
}

test "the pilot won't take a stranded boat" {
  tab = take_up(after(List.filled(4, Act.pole(:east))))
  tab.click("Wait for low water at 16:18")
  wait(4s)
  tab.reload()
  click_on_chart(tab, 56.0, 118.0, boat: Point { x: 60.0, y: 118.0 })
  wait(500ms)
  expect text_of(tab, ".remark") == "The ebb has stranded you. You'll float again at 19:01."
  expect text_of(tab, ".hour") == "Day 1, 16:18"
}

test "Escape doesn't end a wait" {
  tab = set_out()
  tab.click("Wait for low water at 16:18")
  wait(500ms)
  tab.press("escape")
  wait(4s)
  expect text_of(tab, ".hour") == "Day 1, 16:18"
}
