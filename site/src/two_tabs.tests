// Two tabs that share the storage.
import test_tabs { BrowserTab }
import ./playing { after, chart_label, set_out, take_up, text_of }
import ./rules/tide
import ./stored { sail_elsewhere, save_elsewhere, wait_for_save }

with test_tabs

type Step = cast | sail_elsewhere(is_heard: Bool) | pause

// Returns the minutes that the step adds to the voyage.
fn take_step(tab: BrowserTab, step: Step) -> Int {
  match step {
    :cast => {
      tab.press("space")
      2
    }
    :sail_elsewhere(is_heard) => {
      sail_elsewhere(tab, 1, is_heard)
      10
    }
    :pause => {
      wait_for_save()
      0
    }
  }
}

test "two tabs in one delta share a voyage" {
  (first, second) = (set_out(), set_out())
  first.press("space")
  wait_for_save()
  second.press("q")
  wait_for_save()
  for tab in [first, second] { expect chart_label(tab) == "Your chart, with 2 depths" }
}

test "two tabs that cast in the same second keep both soundings" {
  (first, second) = (set_out(), set_out())
  first.press("space")
  second.press("q")

  // Each saves, and then hears what the other saved.
  for _ in 0..2 { wait_for_save() }
  for tab in [first, second] {
    expect chart_label(tab) == "Your chart, with 2 depths"
    expect text_of(tab, ".hour") == "Day 1, 07:04"
  }
}

test "a tab that slept while another sailed on doesn't save over that voyage" {
  tab = take_up(after([:wait(2)]))
  save_elsewhere(tab, after([:wait(2), :wait(120)]), is_heard: false)
  tab.press("space")
  wait_for_save()
  expect text_of(tab, ".hour") == "Day 1, 09:04"
  tab.reload()
  expect text_of(tab, ".hour") == "Day 1, 09:04"
}

test "however two tabs' saves fall, each act is kept just once" {
  set_time_limit(5m)
  steps = [Step.cast, :sail_elsewhere(false), :sail_elsewhere(true), :pause]
  tab = set_out()
  var minute = 7 * 60
  for first in steps {
    for second in steps {
      for step in [first, second, :cast, :pause] { minute += take_step(tab, step) }
      expect (first, second, text_of(tab, ".hour"))
        == (first, second, "Day 1, {tide.clock(minute)}")
    }
  }

  tab.reload()
  expect text_of(tab, ".hour") == "Day 1, {tide.clock(minute)}"
}

test "two tabs that sail different deltas at once keep both voyages" {
  (first, second) = (set_out(), set_out())
  second.visit("/?delta=2")
  first.press("space")
  second.press("space")
  second.press("space")
  wait_for_save()
  first.reload()
  second.reload()
  expect text_of(first, ".hour") == "Day 1, 07:02" and text_of(second, ".hour") == "Day 1, 07:04"
}
