import test_tabs { css, wait }
import ./playing { hold_key, set_out, text_of }

with test_tabs

test "the curve starts at half tide, and climbs" {
  curve = set_out().attribute(css(".curve path"), "d") else ""
  expect curve.starts_with("M -20 99 L 0 24 L 24 19 L 48 15")
  expect curve.contains("L 192 0 ") and curve.contains("L 552 48 ")
}

test "waiting for high water stops there, even if it's asked for twice" {
  tab = set_out()
  expect text_of(tab, ".tide-now") == "Tide 24 in and rising"
  tab.click("Wait for high water at 10:06")
  wait(250ms)
  tab.click("Wait for high water at 10:06")
  wait(3s)
  expect text_of(tab, ".hour") == "Day 1, 10:06"
  expect text_of(tab, ".tide-now") == "Tide 48 in and falling"
  tab.press("space")
  expect text_of(tab, ".remark") == "10:06 · 89 in on the line − 48 of tide = 41 on the chart"
}

test "a cast or a touch of the helm ends a wait" {
  tab = set_out()
  tab.click("Wait for low water at 16:18")
  wait(500ms)
  tab.press(each("left", "space"))
  stopped = text_of(tab, ".hour")
  wait(1s)
  expect stopped.starts_with("Day 1, 08:") and text_of(tab, ".hour") == stopped
}

test "looking ahead costs no time, until the boatman chooses to wait" {
  tab = set_out()
  tab.type("Look ahead", "60")
  expect text_of(tab, ".foreseen") == "As it will be at 08:00"
  expect text_of(tab, ".hour") == "Day 1, 07:00"
  tab.click("Wait until 08:00, at 36 in")
  wait(1s)
  expect text_of(tab, ".hour") == "Day 1, 08:00"
  expect text_of(tab, ".foreseen") == "" and tab.value("Look ahead") == "0"
}

test "a boat that's stranded by the ebb is told so, and can wait to float" {
  set_time_limit(2m)
  tab = set_out()
  hold_key(tab, "right", 1s)
  hold_key(tab, "up", 2s)

  // The bed here is at 16 inches, so the boat needs 20 of tide.
  tab.click("Wait for low water at 16:18")
  wait(4s)
  expect text_of(tab, ".remark") == "The ebb has stranded you. You'll float again at 19:01."
  hold_key(tab, "down", 500ms)
  expect text_of(tab, ".hour") == "Day 1, 16:18"
  tab.click("Wait for water to float at 19:01")
  wait(2s)
  hold_key(tab, "down", 750ms)
  expect text_of(tab, ".hour") == "Day 1, 19:02"
}
