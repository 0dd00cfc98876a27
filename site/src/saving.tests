import json
import test_tabs { BrowserTab, css, wait }
import ./playing {
  after, chart_label, click_on_chart, click_view, far_water, hold_key, hour_and_depths, move_to,
  set_out, shows, take_up, tear_up, text_of, too_far,
}
import ./rules/journal { Journal, Shelf }
import ./rules/old_hand { explore }
import ./rules/tide
import ./stored {
  damage_notice, failure_notice, sail_elsewhere, save_elsewhere, store_text, stored_shelf,
  stored_text, stored_voyage, unread_text, wait_for_save,
}

with test_tabs

test "a reload keeps even the last cast, and the bare address comes back to it" {
  set_time_limit(2m)
  tab = set_out()
  tab.press("space")
  tab.reload()
  expect chart_label(tab) == "Your chart, with 1 depth"
  tab.visit(each("/", "/?delta=1000", "/?delta=mud"))
  expect tab.address() == "/?delta=1" and text_of(tab, ".hour") == "Day 1, 07:02"
}

test "another delta starts afresh, even in the middle of a wait, and the first is kept" {
  tab = set_out()
  tab.press("space")
  tab.click("Wait for low water at 16:18")
  wait(250ms)
  tab.click("Another delta")
  left_at = text_of(tab, ".hour")
  expect left_at != "Day 1, 07:00"
  for (number, hour) in [("2", "Day 1, 07:00"), ("1", left_at[..])] {
    tab.type("Delta number", number)
    tab.click("Set out")
    wait(1s)
    expect tab.address() == "/?delta={number}" and text_of(tab, ".hour") == hour
    tab.click("Another delta")
  }
}

test "there's no setting out for a delta that doesn't exist" {
  tab = set_out()
  tab.click("Another delta")
  for typed in ["", "0", "1000", "sea"] {
    tab.type("Delta number", typed)
    expect tab.is_disabled("Set out")
  }

  tab.click("Stay here")
  expect tab.address() == "/?delta=1" and text_of(tab, ".hour") == "Day 1, 07:00"
}

test "a chart is torn up only if that's confirmed" {
  tab = set_out()
  tab.press("space")
  tab.click("Another delta")
  tab.click("Start no. 1 again")
  tab.click("Cancel")
  wait(2s)
  expect text_of(tab, ".hour") == "Day 1, 07:02"
  tab.click("Start no. 1 again")
  tab.click("Tear it up")
  tab.reload()
  expect text_of(tab, ".hour") == "Day 1, 07:00"
}

test "two tabs in one delta share a voyage" {
  (first, second) = (set_out(), set_out())
  first.press("space")
  wait_for_save()
  second.press("q")
  wait_for_save()
  for tab in [first, second] { expect chart_label(tab) == "Your chart, with 2 depths" }
}

test "two tabs that cast in the same second keep both soundings" {
  (first, second) = (set_out(), set_out())
  first.press("space")
  second.press("q")

  // Each saves, and then hears what the other saved.
  for _ in 0..2 { wait_for_save() }
  for tab in [first, second] {
    expect chart_label(tab) == "Your chart, with 2 depths"
    expect text_of(tab, ".hour") == "Day 1, 07:04"
  }
}

test "a tab that slept while another sailed on doesn't save over that voyage" {
  tab = take_up(after([:wait(2)]))
  save_elsewhere(tab, after([:wait(2), :wait(120)]), is_heard: false)
  tab.press("space")
  wait_for_save()
  expect text_of(tab, ".hour") == "Day 1, 09:04"
  tab.reload()
  expect text_of(tab, ".hour") == "Day 1, 09:04"
}

type Step = cast | sail_elsewhere(is_heard: Bool) | pause

// Returns the minutes that the step adds to the voyage.
fn take_step(tab: BrowserTab, step: Step) -> Int {
  match step {
    :cast => {
      tab.press("space")
      2
    }
    :sail_elsewhere(is_heard) => {
      sail_elsewhere(tab, 1, is_heard)
      10
    }
    :pause => {
      wait_for_save()
      0
    }
  }
}

test "however two tabs' saves fall, each act is kept just once" {
  set_time_limit(5m)
  steps = [Step.cast, :sail_elsewhere(false), :sail_elsewhere(true), :pause]
  tab = set_out()
  var minute = 7 * 60
  for first in steps {
    for second in steps {
      for step in [first, second, :cast, :pause] { minute += take_step(tab, step) }
      expect (first, second, text_of(tab, ".hour"))
        == (first, second, "Day 1, {tide.clock(minute)}")
    }
  }

  tab.reload()
  expect text_of(tab, ".hour") == "Day 1, {tide.clock(minute)}"
}

test "two tabs that sail different deltas at once keep both voyages" {
  (first, second) = (set_out(), set_out())
  second.visit("/?delta=2")
  first.press("space")
  second.press("space")
  second.press("space")
  wait_for_save()
  first.reload()
  second.reload()
  expect text_of(first, ".hour") == "Day 1, 07:02" and text_of(second, ".hour") == "Day 1, 07:04"
}

test "a save that can't be read gives a new voyage, and a notice that can be dismissed" {
  tab = set_out(saved: each(`{"journals":[{"number":1,"acts":[0,99999]}]}`, "mud"))
  expect text_of(tab, ".hour") == "Day 1, 07:00" and shows(tab, damage_notice)
  tab.click("Dismiss")
  tab.press("space")
  wait_for_save()
  expect text_of(tab, ".hour") == "Day 1, 07:02" and not shows(tab, damage_notice)
}

test "one damaged voyage starts afresh, and the others open" {
  set_time_limit(2m)
  saved = `{"journals":[{"number":1,"acts":[-60]},{"number":2,"acts":[0,99999]},`
    + `{"number":3,"acts":[-120]}]}`
  tab = set_out(saved: saved)
  expect text_of(tab, ".hour") == "Day 1, 08:00" and shows(tab, damage_notice)
  move_to(tab, 2)
  expect text_of(tab, ".hour") == "Day 1, 07:00"
  move_to(tab, 3)
  expect text_of(tab, ".hour") == "Day 1, 09:00"
  tab.press("space")
  tab.reload()
  expect text_of(tab, ".hour") == "Day 1, 09:02" and not shows(tab, damage_notice)
  move_to(tab, 1)
  expect text_of(tab, ".hour") == "Day 1, 08:00"
  expect unread_text(tab) == saved
}

test "however and wherever a voyage is damaged, the rest are kept, and no text is lost" {
  set_time_limit(5m)
  damaged = [
    `{"number":1000,"acts":[0]}`,
    `{"number":2,"acts":"mud"}`,
    `{"number":2,"actz":[0]}`,
    `{"number":2,"acts":[0,?]}`,
    `{"number":2,"acts":[0,`,
    `{"number":3,"acts":[0]}`,
    "null",
  ]
  tab = set_out()
  var texts = List<Text>()
  for index, voyage in damaged {
    var voyages: List<Text> = [`{"number":1,"acts":[-60]}`, `{"number":3,"acts":[-120]}`]
    voyages.insert(index % 3, voyage)
    saved = `{"journals":[` + voyages.join(",") + "]}"
    store_text(tab, saved, is_heard: false)
    tab.reload()
    expect (voyage, text_of(tab, ".hour"), shows(tab, damage_notice))
      == (voyage, "Day 1, 08:00", true)
    expect stored_shelf(tab).journal_for(3).acts == [-120]

    texts.push(saved)
    unread = unread_text(tab) else ""
    expect texts.all(text => unread.contains(text))
  }
}

test "damaged text isn't saved over until there's room to set it aside" {
  tab = set_out(saved: "mud")
  tab.set_storage_full(true)
  tab.press("space")
  wait_for_save()
  expect shows(tab, failure_notice) and stored_text(tab) == "mud"
  tab.set_storage_full(false)
  tab.press("space")
  wait_for_save()
  expect not shows(tab, failure_notice) and unread_text(tab) == "mud"
  expect stored_shelf(tab).journal_for(1).acts.size == 2
}

type Change = sound | sound_and_move_on | tear_up

test "what couldn't be saved while the storage was full is saved on leaving, if there's room" {
  set_time_limit(2m)
  change = each(Change.sound, :sound_and_move_on, :tear_up)
  tab = take_up(after([:wait(60)]))
  tab.set_storage_full(true)
  tab.press("space")
  if change == :sound_and_move_on { move_to(tab, 2) }
  if change == :tear_up { tear_up(tab) }
  wait_for_save()
  tab.set_storage_full(false)
  tab.visit("/?delta=1")
  expect text_of(tab, ".hour") == if change == :tear_up { "Day 1, 07:00" } else { "Day 1, 08:02" }
}

// Delta no. 1 is saved at 08:00, and a cast after that couldn't be. There's room again now.
fn with_a_failed_save() -> BrowserTab {
  tab = take_up(after([:wait(60)]))
  tab.set_storage_full(true)
  tab.press("space")
  wait_for_save()
  expect shows(tab, failure_notice)
  tab.set_storage_full(false)
  tab
}

test "a tab whose save failed saves at its next act, though another has saved another delta" {
  set_time_limit(2m)
  first = with_a_failed_save()
  second = set_out(number: 2)
  second.press("space")
  wait_for_save()
  first.press("q")
  wait_for_save()
  expect not shows(first, failure_notice)
  for tab in [first, second] { tab.reload() }
  expect hour_and_depths(first) == "Day 1, 08:04. Your chart, with 2 depths"
  expect hour_and_depths(second) == "Day 1, 07:02. Your chart, with 1 depth"
}

test "a tab whose save failed adds its acts to those that another has saved in the same delta" {
  set_time_limit(2m)
  first = with_a_failed_save()
  second = set_out()
  second.press("e")
  wait_for_save()
  first.press("q")
  wait_for_save()
  expect not shows(first, failure_notice)
  for tab in [first, second] {
    expect text_of(tab, ".hour") == "Day 1, 08:06"
    tab.reload()
    expect text_of(tab, ".hour") == "Day 1, 08:06"
  }
}

test "whatever failed to save, and whatever was saved elsewhere, an act or leaving saves it once" {
  set_time_limit(5m)
  change = each(Change.sound, :sound_and_move_on, :tear_up)
  is_leaving = each(false, true)
  tab = take_up(after([:wait(60)]))

  // The minutes that have been sailed in deltas 1 to 3.
  var minutes = [60, 0, 0]
  for (other, is_heard) in [(1, true), (1, false), (3, true), (3, false)] {
    tab.set_storage_full(true)
    tab.press("space")
    if change == :sound_and_move_on { move_to(tab, 2) }
    if change == :tear_up { tear_up(tab) }

    // A chart that was made again just as it's saved would need no room.
    tab.press(if is_heard { "space" } else { "q" })
    wait_for_save()
    expect shows(tab, failure_notice)
    here = if change == :sound_and_move_on { 1 } else { 0 }
    minutes[0] = if change == :tear_up { 0 } else { minutes[0] + 2 }
    minutes[here] += 2

    tab.set_storage_full(false)
    sail_elsewhere(tab, other, is_heard)
    minutes[other - 1] += 10
    if is_leaving {
      tab.reload()
    } else {
      tab.press("space")
      minutes[here] += 2
    }

    wait_for_save()
    sailed = [1, 2, 3].map(number => stored_voyage(tab, number: number).minute - 7 * 60)
    expect (other, is_heard, sailed) == (other, is_heard, minutes)
    expect text_of(tab, ".hour") == "Day 1, {tide.clock(7 * 60 + minutes[here])}"
    expect not shows(tab, failure_notice)
    if change == :sound_and_move_on { move_to(tab, 1) }
  }
}

// An hour has passed in each of deltas 1 to 20, and no. 1 was sailed longest ago.
fn twenty_charts() -> Text {
  json.encode(Shelf { journals: List.filled_by(20, i => Journal { number: i + 1, acts: [-60] }) })
}

test "a 21st voyage leaves the other twenty, with the finished one that was opened longest ago" {
  set_time_limit(2m)
  var shelf = json.decode<Shelf>(twenty_charts())
  shelf.journals[0] = Journal.of(1, explore(1, 6), 0.0)
  saved = json.encode(shelf)
  tab = set_out(saved: saved, number: 21)
  tab.press("space")
  tab.reload()
  expect text_of(tab, ".hour") == "Day 1, 07:02"
  expect numbers_kept(tab) == List.filled_by(21, i => i + 1)
  expect stored_shelf(tab).journals[..20] == shelf.journals
  tab.visit("/?delta=1")
  expect tab.count(css(".places .found")) == 6
  tab.click("Another delta")
  expect tab.has_text(css("dialog"), "This browser keeps every chart until you tear it up")
}

test "the chart that's just been left can be come back to, as the dialog says" {
  saved = twenty_charts()
  tab = set_out(saved: saved)
  move_to(tab, 21)
  tab.press("space")
  move_to(tab, 1)
  expect text_of(tab, ".hour") == "Day 1, 08:00"
}

test "a click that the line can't reach doesn't begin a chart" {
  saved = twenty_charts()
  tab = set_out(saved: saved)
  move_to(tab, 21)
  click_view(tab, far_water(tab))
  expect text_of(tab, ".remark") == too_far
  wait_for_save()
  expect numbers_kept(tab).sorted() == List.filled_by(20, i => i + 1)
}

fn numbers_kept(tab: BrowserTab) -> List<Int> {
  stored_shelf(tab).journals.map(it => Int(it.number))
}

test "an open voyage goes on if its save goes missing from the shelf" {
  tab = take_up(after([:wait(60)]))
  store_text(tab, `{"journals":[{"number":2,"acts":[0]}]}`)
  tab.press("space")
  tab.reload()
  expect text_of(tab, ".hour") == "Day 1, 08:02"
}

// Uses each control that leaves the clock where it is.
fn look_around(tab: BrowserTab) {
  click_view(tab, far_water(tab))
  expect text_of(tab, ".remark") == too_far
  click_on_chart(tab, 56.0, 110.0)
  hold_key(tab, "left", 250ms)
  tab.press("k")
  tab.type("Look ahead", "60")
}

test "every chart where time has passed is kept, in the order that they were last opened" {
  set_time_limit(5m)
  saved = twenty_charts()
  tab = set_out(saved: saved)
  var expected = List.filled_by(19, i => i + 2) + [1]
  for (number, sails) in [(21, false), (2, false), (22, true), (4, true), (3, false), (21, true)] {
    move_to(tab, number)
    look_around(tab)
    if sails { tab.press("space") }
    wait_for_save()

    is_charted = sails or expected.has(number)
    if is_charted {
      expected = expected.filter(other => other != number) + [number]
    }

    expect numbers_kept(tab) == expected
    expect tab.is_visible("Find five villages and the sea") == not is_charted
  }
}

test "a chart that's torn up in one tab is torn up in the other" {
  (first, second) = (take_up(after([:wait(60)])), set_out())
  tear_up(first)
  second.press("space")
  wait_for_save()
  for tab in [first, second] { expect text_of(tab, ".hour") == "Day 1, 07:02" }
}

fn cast_and_save(tab: BrowserTab, keys: [Str]) {
  for key in keys { tab.press(key) }
  wait_for_save()
}

fn hour_and_figures(tab: BrowserTab) -> (Text, List<Text>) {
  tab.click("Log")
  figures = tab.texts(css(".log td strong")).reversed()
  tab.click("Close")
  (text_of(tab, ".hour"), figures)
}

// Both tabs had a chart with 41 on it, and the first's tearing up couldn't be saved. There's room
// again now.
fn with_a_late_tearing_up() -> (BrowserTab, BrowserTab) {
  first = set_out()
  cast_and_save(first, ["space"])
  second = set_out()
  first.set_storage_full(true)
  tear_up(first)
  expect shows(first, failure_notice)
  first.set_storage_full(false)
  (first, second)
}

test "a tearing up that's saved late takes nothing from a voyage that was started again since" {
  set_time_limit(2m)
  (first, second) = with_a_late_tearing_up()

  // Room may have been made by clearing the storage, which starts a voyage afresh too.
  (is_cleared, is_torn_up) = each((false, true), (true, true), (true, false))
  if is_cleared { second.store(:local, "voyages", none) }
  if is_torn_up { tear_up(second) } else { second.reload() }
  cast_and_save(second, ["space", "q"])
  first.visit("/?delta=2")
  second.reload()
  expect hour_and_figures(second) == ("Day 1, 07:04", ["41", "87"])
}

test "a tearing up that's saved late takes its own acts from a voyage that has only sailed on" {
  set_time_limit(2m)
  (first, second) = with_a_late_tearing_up()
  cast_and_save(second, ["q"])
  first.visit("/?delta=2")
  second.reload()
  expect hour_and_figures(second) == ("Day 1, 07:02", ["87"])
}
