import test_tabs { css, wait }
import ./playing { click_on_chart, click_view, hold_key, pixel_ahead, set_out, text_of, too_far }

with test_tabs

test "the clock moves a minute for each length poled, and otherwise stands still" {
  tab = set_out()
  hold_key(tab, "up", 1500ms)
  expect text_of(tab, ".hour") == "Day 1, 07:04"
  hold_key(tab, "d", 1s)
  expect text_of(tab, ".heading") == "Heading east"
  expect text_of(tab, ".hour") == "Day 1, 07:04"
}

test "a key that stays down runs the boat aground only once" {
  tab = set_out()
  hold_key(tab, "right", 1s)
  tab.key_down("up")
  wait(2s)
  expect text_of(tab, ".remark")
    == "Aground! Shoving off costs 15 minutes. Sound for deeper water, or wait for more tide."
  tab.key_repeat("up")
  wait(1s)
  expect text_of(tab, ".hour") == "Day 1, 07:19"
}

test "a button stops turning the boat when its touch is interrupted" {
  tab = set_out()
  tab.finger_down("Turn left", 10.0, 10.0)
  wait(500ms)
  tab.cancel_touch()
  wait(1s)
  expect text_of(tab, ".heading") == "Heading north-west"
}

test "a button stops turning the boat when the mouse is let go somewhere else" {
  tab = set_out()
  tab.hover("Turn left")
  tab.pointer_down()
  wait(500ms)
  tab.point_at("Turn left", 20.0, -200.0)
  tab.pointer_up()
  wait(1s)
  expect text_of(tab, ".heading") == "Heading north-west"
}

test "Enter on a button gives one short push" {
  tab = set_out()
  tab.set_frame_rate(10)
  tab.press_in("Pole ahead", "enter")

  // The boat has come to rest by then.
  wait(1500ms)
  expect text_of(tab, ".hour") == "Day 1, 07:01"
}

test "quick presses of Enter run the boat aground only once" {
  set_time_limit(2m)
  tab = set_out()
  hold_key(tab, "right", 1s)
  for _ in 0..14 { tab.press_in("Pole ahead", "enter") }
  wait(6s)
  expect text_of(tab, ".hour") == "Day 1, 07:19"
}

type Drive = key | pushes | pilot

test "however the boat was set going, it stays put once a dialog has stopped it" {
  set_time_limit(2m)
  tab = set_out()
  tab.press("space")
  match each(Drive.key, :pushes, :pilot) {
    :key => tab.key_down("up")
    :pushes => for _ in 0..6 { tab.press_in("Pole ahead", "enter") }
    :pilot => click_on_chart(tab, 56.0, 110.0)
  }

  wait(750ms)
  tab.click("How to play")
  stopped = text_of(tab, ".hour")
  wait(2s)
  expect text_of(tab, ".hour") == stopped
}

test "each cast is read, timed and corrected for the tide" {
  tab = set_out()

  // The bed is at −26 inches to the right, 41 ahead and 87 to the left.
  tab.press("e")
  expect text_of(tab, ".remark") == "The lead lands out of the water, so there's no reading."
  tab.press("space")
  expect text_of(tab, ".remark") == "07:02 · 65 in on the line − 24 of tide = 41 on the chart"
  tab.click("Cast left")
  expect text_of(tab, ".remark") == "07:04 · 112 in on the line − 25 of tide = 87 on the chart"
}

test "Space casts once, and doesn't press the button that was clicked last" {
  tab = set_out()
  tab.click("Keep sounding")
  tab.key_down("space")
  tab.key_repeat("space")
  tab.key_up("space")
  expect text_of(tab, ".hour") == "Day 1, 07:02"
  expect tab.attribute("Keep sounding", "aria-pressed") == "true"
}

test "a click on the water casts there, if the line will reach" {
  tab = set_out()
  for (share, hour) in [(0.2, "07:00"), (0.45, "07:00"), (0.75, "07:02")] {
    click_view(tab, pixel_ahead(tab, share))
    expect text_of(tab, ".hour") == "Day 1, {hour}"
    expect tab.is_visible(too_far) == (share == 0.45)
  }
}

test "with Keep sounding on, the line is cast as the boat moves" {
  tab = set_out()
  tab.press("k")
  hold_key(tab, "up", 1500ms)

  // In 3¾ lengths, the boat crosses four borders and there are three casts.
  expect text_of(tab, ".hour") == "Day 1, 07:10"
  expect tab.has_text(css(".remark"), "on the chart")
}

// What each key in the top two rows of letters does, on a keyboard that has these letters there.
fn meanings_on(letters: Str) -> List<Meaning> {
  places = "QWERTYUIOPASDFGHJKL"
  var keys = shortcuts.Listener(), found = List<Meaning>(), place = 0
  for letter in letters.chars {
    event = KeyEvent { key: "{letter}", code: "Key{Char(places[place])}" }
    if meaning_of(edit keys, event) is some(meaning) { found.push(meaning) }
    place += 1
  }

  found
}

test "American, French, Dvorak and Russian keyboards have a key for each control and order" {
  found = meanings_on(
    each("qwertyuiopasdfghjkl", "azertyuiopqsdfghjkl", "',.pyfgcrlaoeuidhtn", "йцукенгшщзфывапролд")
  )
  for control in Control.all { expect found.has(:steer(control)) }
  for command in commands {
    expect command.keys == "space" or found.has(:give(command.id))
  }
}
