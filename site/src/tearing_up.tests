// Starting a delta again, in one tab or two.
import test_tabs { BrowserTab, css, wait }
import ./playing { after, set_out, shows, take_up, tear_up, text_of }
import ./stored { failure_notice, wait_for_save }

with test_tabs

fn cast_and_save(tab: BrowserTab, keys: [Str]) {
  for key in keys { tab.press(key) }
  wait_for_save()
}

fn hour_and_figures(tab: BrowserTab) -> (Text, List<Text>) {
  tab.click("Log")
  figures = tab.texts(css(".log td strong")).reversed()
  tab.click("Close")
  (text_of(tab, ".hour"), figures)
}

// Both tabs had a chart with 41 on it, and the first's tearing up couldn't be saved. There's room
// again now.
fn with_a_late_tearing_up() -> (BrowserTab, BrowserTab) {
  first = set_out()
  cast_and_save(first, ["space"])
  second = set_out()
  first.set_storage_full(true)
  tear_up(first)
  expect shows(first, failure_notice)
  first.set_storage_full(false)
  (first, second)
}

test "a chart is torn up only if that's confirmed" {
  tab = set_out()
  tab.press("space")
  tab.click("Another delta")
  tab.click("Start no. 1 again")
  tab.click("Cancel")
  wait(2s)
  expect text_of(tab, ".hour") == "Day 1, 07:02"
  tab.click("Start no. 1 again")
  tab.click("Tear it up")
  tab.reload()
  expect text_of(tab, ".hour") == "Day 1, 07:00"
}

test "a chart that's torn up in one tab is torn up in the other" {
  (first, second) = (take_up(after([:wait(60)])), set_out())
  tear_up(first)
  second.press("space")
  wait_for_save()
  for tab in [first, second] { expect text_of(tab, ".hour") == "Day 1, 07:02" }
}

test "a tearing up that's saved late takes nothing from a voyage that was started again since" {
  set_time_limit(2m)
  (first, second) = with_a_late_tearing_up()

  // Room may have been made by clearing the storage, which starts a voyage afresh too.
  (is_cleared, is_torn_up) = each((false, true), (true, true), (true, false))
  if is_cleared { second.store(:local, "voyages", none) }
  if is_torn_up { tear_up(second) } else { second.reload() }
  cast_and_save(second, ["space", "q"])
  first.visit("/?delta=2")
  second.reload()
  expect hour_and_figures(second) == ("Day 1, 07:04", ["41", "87"])
}

test "a tearing up that's saved late takes its own acts from a voyage that has only sailed on" {
  set_time_limit(2m)
  (first, second) = with_a_late_tearing_up()
  cast_and_save(second, ["q"])
  first.visit("/?delta=2")
  second.reload()
  expect hour_and_figures(second) == ("Day 1, 07:02", ["87"])
}
