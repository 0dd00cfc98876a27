// Saves that fail for want of room, and are made later.
import test_tabs { BrowserTab }
import ./playing { after, hour_and_depths, move_to, set_out, shows, take_up, tear_up, text_of }
import ./rules/tide
import ./stored { failure_notice, sail_elsewhere, stored_voyage, wait_for_save }

with test_tabs

type Change = sound | sound_and_move_on | tear_up

// Delta no. 1 is saved at 08:00, and a cast after that couldn't be. There's room again now.
fn with_a_failed_save() -> BrowserTab {
  tab = take_up(after([:wait(60)]))
  tab.set_storage_full(true)
  tab.press("space")
  wait_for_save()
  expect shows(tab, failure_notice)
  tab.set_storage_full(false)
  tab
}

test "what couldn't be saved while the storage was full is saved on leaving, if there's room" {
  set_time_limit(2m)
  change = each(Change.sound, :sound_and_move_on, :tear_up)
  tab = take_up(after([:wait(60)]))
  tab.set_storage_full(true)
  tab.press("space")
  if change == :sound_and_move_on { move_to(tab, 2) }
  if change == :tear_up { tear_up(tab) }
  wait_for_save()
  tab.set_storage_full(false)
  tab.visit("/?delta=1")
  expect text_of(tab, ".hour") == if change == :tear_up { "Day 1, 07:00" } else { "Day 1, 08:02" }
}

test "a tab whose save failed saves at its next act, though another has saved another delta" {
  set_time_limit(2m)
  first = with_a_failed_save()
  second = set_out(number: 2)
  second.press("space")
  wait_for_save()
  first.press("q")
  wait_for_save()
  expect not shows(first, failure_notice)
  for tab in [first, second] { tab.reload() }
  expect hour_and_depths(first) == "Day 1, 08:04. Your chart, with 2 depths"
  expect hour_and_depths(second) == "Day 1, 07:02. Your chart, with 1 depth"
}

test "a tab whose save failed adds its acts to those that another has saved in the same delta" {
  set_time_limit(2m)
  first = with_a_failed_save()
  second = set_out()
  second.press("e")
  wait_for_save()
  first.press("q")
  wait_for_save()
  expect not shows(first, failure_notice)
  for tab in [first, second] {
    expect text_of(tab, ".hour") == "Day 1, 08:06"
    tab.reload()
    expect text_of(tab, ".hour") == "Day 1, 08:06"
  }
}

test "whatever failed to save, and whatever was saved elsewhere, an act or leaving saves it once" {
  set_time_limit(5m)
  change = each(Change.sound, :sound_and_move_on, :tear_up)
  is_leaving = each(false, true)
  tab = take_up(after([:wait(60)]))

  // The minutes that have been sailed in deltas 1 to 3.
  var minutes = [60, 0, 0]
  for (other, is_heard) in [(1, true), (1, false), (3, true), (3, false)] {
    tab.set_storage_full(true)
    tab.press("space")
    if change == :sound_and_move_on { move_to(tab, 2) }
    if change == :tear_up { tear_up(tab) }

    // A chart that was made again just as it's saved would need no room.
    tab.press(if is_heard { "space" } else { "q" })
    wait_for_save()
    expect shows(tab, failure_notice)
    here = if change == :sound_and_move_on { 1 } else { 0 }
    minutes[0] = if change == :tear_up { 0 } else { minutes[0] + 2 }
    minutes[here] += 2

    tab.set_storage_full(false)
    sail_elsewhere(tab, other, is_heard)
    minutes[other - 1] += 10
    if is_leaving {
      tab.reload()
    } else {
      tab.press("space")
      minutes[here] += 2
    }

    wait_for_save()
    sailed = [1, 2, 3].map(number => stored_voyage(tab, number: number).minute - 7 * 60)
    expect (other, is_heard, sailed) == (other, is_heard, minutes)
    expect text_of(tab, ".hour") == "Day 1, {tide.clock(7 * 60 + minutes[here])}"
    expect not shows(tab, failure_notice)
    if change == :sound_and_move_on { move_to(tab, 1) }
  }
}
