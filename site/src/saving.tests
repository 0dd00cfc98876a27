// One tab keeps every chart, and moves between them.
import test_tabs { BrowserTab, css, wait }
import ./playing {
  after, chart_label, click_on_chart, click_view, far_water, hold_key, move_to, set_out, take_up,
  text_of, too_far,
}
import ./rules/journal { Journal }
import ./rules/old_hand { explore }
import ./stored { journal_of, shelf_text, store_text, stored_shelf, wait_for_save }

with test_tabs

// The shelf once held only twenty charts, and dropped the oldest for a new one. The tests that
// start from these see that no such limit comes back. An hour has passed in each of deltas 1 to 20,
// and no. 1 was sailed longest ago.
const twenty_charts = List.filled_by(20, i => Journal { number: i + 1, acts: [-60] })

fn numbers_kept(tab: BrowserTab) -> List<Int> {
  stored_shelf(tab).journals.map(it => Int(it.number))
}

// Uses each control that leaves the clock where it is.
fn look_around(tab: BrowserTab) {
  click_view(tab, far_water(tab))
  expect text_of(tab, ".remark") == too_far
  click_on_chart(tab, 56.0, 110.0)
  hold_key(tab, "left", 250ms)
  tab.press("k")
  tab.type("Look ahead", "60")
}

test "a reload keeps even the last cast, and the bare address comes back to it" {
  set_time_limit(2m)
  tab = set_out()
  tab.press("space")
  tab.reload()
  expect chart_label(tab) == "Your chart, with 1 depth"
  tab.visit(each("/", "/?delta=1000", "/?delta=mud"))
  expect tab.address() == "/?delta=1" and text_of(tab, ".hour") == "Day 1, 07:02"
}

test "another delta starts afresh, even in the middle of a wait, and the first is kept" {
  tab = set_out()
  tab.press("space")
  tab.click("Wait for low water at 16:18")
  wait(250ms)
  tab.click("Another delta")
  left_at = text_of(tab, ".hour")
  expect left_at != "Day 1, 07:00"
  for (number, hour) in [("2", "Day 1, 07:00"), ("1", left_at[..])] {
    tab.type("Delta number", number)
    tab.click("Set out")
    wait(1s)
    expect tab.address() == "/?delta={number}" and text_of(tab, ".hour") == hour
    tab.click("Another delta")
  }
}

test "there's no setting out for a delta that doesn't exist" {
  tab = set_out()
  tab.click("Another delta")
  for typed in ["", "0", "1000", "sea"] {
    tab.type("Delta number", typed)
    expect tab.is_disabled("Set out")
  }

  tab.click("Stay here")
  expect tab.address() == "/?delta=1" and text_of(tab, ".hour") == "Day 1, 07:00"
}

test "a 21st voyage leaves the other twenty, with the finished one that was opened longest ago" {
  set_time_limit(2m)
  journals = [journal_of(1, explore(1, 6), 0.0)] + twenty_charts[1..]
  saved = shelf_text(journals)
  tab = set_out(saved: saved, number: 21)
  tab.press("space")
  tab.reload()
  expect text_of(tab, ".hour") == "Day 1, 07:02"
  expect numbers_kept(tab) == List.filled_by(21, i => i + 1)
  expect stored_shelf(tab).journals[..20] == journals
  tab.visit("/?delta=1")
  expect tab.count(css(".places .found")) == 6
  tab.click("Another delta")
  expect tab.has_text(css("dialog"), "This browser keeps every chart until you tear it up")
}

test "the chart that's just been left can be come back to, as the dialog says" {
  saved = shelf_text(twenty_charts)
  tab = set_out(saved: saved)
  move_to(tab, 21)
  tab.press("space")
  move_to(tab, 1)
  expect text_of(tab, ".hour") == "Day 1, 08:00"
}

test "a click that the line can't reach doesn't begin a chart" {
  saved = shelf_text(twenty_charts)
  tab = set_out(saved: saved)
  move_to(tab, 21)
  click_view(tab, far_water(tab))
  expect text_of(tab, ".remark") == too_far
  wait_for_save()
  expect numbers_kept(tab).sorted() == List.filled_by(20, i => i + 1)
}

test "every chart where time has passed is kept, in the order that they were last opened" {
  set_time_limit(5m)
  saved = shelf_text(twenty_charts)
  tab = set_out(saved: saved)
  var expected = List.filled_by(19, i => i + 2) + [1]
  for (number, sails) in [(21, false), (2, false), (22, true), (4, true), (3, false), (21, true)] {
    move_to(tab, number)
    look_around(tab)
    if sails { tab.press("space") }
    wait_for_save()

    is_charted = sails or expected.has(number)
    if is_charted {
      expected = expected.filter(other => other != number) + [number]
    }

    expect numbers_kept(tab) == expected
    expect tab.is_visible("Find five villages and the sea") == not is_charted
  }
}

test "an open voyage goes on if its save goes missing from the shelf" {
  tab = take_up(after([:wait(60)]))
  store_text(tab, `{"journals":[{"number":2,"acts":[0]}]}`)
  tab.press("space")
  tab.reload()
  expect text_of(tab, ".hour") == "Day 1, 08:02"
}
