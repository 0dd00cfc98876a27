import test_tabs { css }
import ./playing { set_out, wait_for_high_water }

with test_tabs

test "the log has each reading, its hour, the tide then, and the difference" {
  tab = set_out()
  tab.click("Log")
  expect tab.is_visible("Nothing yet. Cast the line to begin.")
  tab.click("Close")
  tab.press("space")
  wait_for_high_water(tab)
  tab.press("space")
  tab.press("e")
  tab.click("Log")
  expect tab.texts(css("tbody tr"))
    == ["Day 1, 10:08 22 48 −26", "Day 1, 10:06 89 48 41", "Day 1, 07:00 65 24 41"]
}

test "on a phone, the charted depth isn't cut off" {
  tab = set_out()
  tab.resize(360, 740)
  tab.press("space")
  tab.click("Log")
  (figure, sheet) = (tab.bounding_box(css("td strong")), tab.bounding_box(css(".log .stack")))
  expect figure.x + figure.width <= sheet.x + sheet.width + 1.0
}
