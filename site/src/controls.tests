import test_tabs { wait }
import ./playing { hold_key, set_out, text_of }

with test_tabs

test "the clock moves a minute for each length poled, and otherwise stands still" {
  tab = set_out()
  hold_key(tab, "up", 1500ms)
  expect text_of(tab, ".hour") == "Day 1, 07:04"
  hold_key(tab, "d", 1s)
  expect text_of(tab, ".heading") == "Heading east"
  expect text_of(tab, ".hour") == "Day 1, 07:04"
}

test "a key that stays down runs the boat aground only once" {
  tab = set_out()
  hold_key(tab, "right", 1s)
  tab.key_down("up")
  wait(2s)
  expect text_of(tab, ".remark") == "Aground! Shoving off costs 15 minutes."
  tab.key_repeat("up")
  wait(1s)
  expect text_of(tab, ".hour") == "Day 1, 07:19"
}

test "a button stops turning the boat when its touch is interrupted" {
  tab = set_out()
  tab.finger_down("Turn left", 10.0, 10.0)
  wait(500ms)
  tab.cancel_touch()
  wait(1s)
  expect text_of(tab, ".heading") == "Heading north-west"
}

test "a button stops turning the boat when the mouse is let go somewhere else" {
  tab = set_out()
  tab.hover("Turn left")
  tab.pointer_down()
  wait(500ms)
  tab.point_at("Turn left", 20.0, -200.0)
  tab.pointer_up()
  wait(1s)
  expect text_of(tab, ".heading") == "Heading north-west"
}

test "Enter on a button gives one short push" {
  tab = set_out()
  tab.set_frame_rate(10)
  tab.press_in("Pole ahead", "enter")
  wait(1500ms)
  expect text_of(tab, ".hour") == "Day 1, 07:01"
}
