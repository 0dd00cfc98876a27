import test_tabs { BrowserTab, css, wait }
import ./playing {
  after, click_view, hour_and_depths, move_to, name_chart, names, pixel_in_view, set_out, shows,
  take_up, tear_up, text_of,
}
import ./rules/grid { Cell }
import ./rules/journal { Journal }
import ./stored { failure_notice, shelf_text, store_text, stored_shelf, unread_text, wait_for_save }

with test_tabs

const field = "Name this chart"

const one_cast = ("/?delta=1", "Day 1, 07:02. Your chart, with 1 depth")

// Q casts at (54, 114).
fn at_heron_reach() -> BrowserTab {
  tab = set_out()
  tab.press("q")
  name_chart(tab, "Heron Reach")
  tab
}

test "Enter saves a name without its spaces, and leaves the dialog open and the voyage alone" {
  set_time_limit(2m)
  tab = set_out()
  tab.press("q")
  expect tab.has_text(css(".remark"), "87") and names(tab) == ("", [])
  tab.click("Another delta")
  tab.type(field, "  Heron Reach ")
  tab.press("enter")
  expect tab.value(field) == "Heron Reach" and tab.is_visible("No. 1: Heron Reach")
  tab.click("Stay here")
  expect (tab.address(), hour_and_depths(tab)) == one_cast
  tab.reload()
  expect (tab.address(), hour_and_depths(tab)) == one_cast
    and names(tab) == ("Heron Reach", ["No. 1: Heron Reach"])
}

fn with_three_names() -> BrowserTab {
  tab = at_heron_reach()
  for (number, name) in [(12, "Égret's Way"), (3, "Heron Reach")] {
    move_to(tab, number)
    name_chart(tab, name)
  }

  tab.reload()
  tab
}

fn press_by_keyboard(tab: BrowserTab, target: Str) {
  for _ in 0..30 {
    if tab.is_focused(target) { return tab.press("enter") }
    tab.press("tab")
  }

  panic("Tab never reached {target}")
}

test "charts are listed by number, sailed or not, and the keyboard opens one" {
  set_time_limit(2m)
  tab = with_three_names()
  expect names(tab).1 == ["No. 1: Heron Reach", "No. 3: Heron Reach", "No. 12: Égret's Way"]
  press_by_keyboard(tab, "Another delta")
  press_by_keyboard(tab, "No. 1: Heron Reach")
  expect (tab.address(), hour_and_depths(tab)) == one_cast and tab.count(css("dialog")) == 0
}

test "the bare address returns to a named chart where nothing has been done" {
  set_time_limit(2m)
  tab = with_three_names()
  move_to(tab, 12)
  tab.visit("/")
  expect (tab.address(), hour_and_depths(tab))
    == ("/?delta=12", "Day 1, 07:00. Your chart, with 0 depths")
}

test "a long name is refused, unsaved text is dropped, and a blank removes the name" {
  set_time_limit(2m)
  (tab, thirty) = (set_out(), "W".repeat(30))
  name_chart(tab, thirty)
  tab.click("Another delta")
  tab.type(field, "{thirty}W")
  tab.click("Save name")
  expect text_of(tab, "#refusal") == "A name can have up to 30 characters, and that has 31."
  expect tab.value(field) == "{thirty}W" and tab.is_visible("No. 1: {thirty}")
  tab.type(field, "Mud")
  expect text_of(tab, "#refusal") == ""
  if each(true, false) { tab.press("escape") } else { tab.click("Stay here") }
  expect names(tab) == (thirty, ["No. 1: {thirty}"])
  name_chart(tab, "   ")
  expect names(tab) == ("", [])
  tab.reload()
  expect names(tab) == ("", [])
}

test "the keys that work the boat only type in the field" {
  tab = set_out()
  tab.click("Another delta")
  tab.focus(field)
  for key in ["w", "a", "s", "d", "space", "q", "e", "k", "p", "enter"] { tab.press(key) }
  wait(1s)
  expect tab.is_visible("No. 1: wasd qekp") and text_of(tab, ".hour") == "Day 1, 07:00"
}

test "tearing a chart up removes its name, and no other" {
  set_time_limit(2m)
  tab = with_three_names()
  move_to(tab, 1)
  tear_up(tab)
  for _ in 0..2 {
    expect (tab.address(), hour_and_depths(tab))
      == ("/?delta=1", "Day 1, 07:00. Your chart, with 0 depths")
    expect names(tab) == ("", ["No. 3: Heron Reach", "No. 12: Égret's Way"])
    tab.reload()
  }
}

test "a name that's full of punctuation comes back, with its voyage" {
  (tab, name) = (take_up(after([:cast(Cell { x: 54, y: 114 })])), `}{"a":<b>\u007b</b> {🦆}`)
  name_chart(tab, name)
  tab.reload()
  expect (tab.address(), hour_and_depths(tab)) == one_cast
    and names(tab) == (name, ["No. 1: {name}"])
  expect unread_text(tab) is none
}

test "on a phone either way up, everything can be reached with forty names" {
  set_time_limit(2m)
  (width, height) = each((390, 844), (844, 390))
  journals = List.filled_by(40, i => Journal { number: 40 - i, name: "W".repeat(30), named_at: 1 })
  saved = shelf_text(journals)
  tab = set_out(saved: saved, by_touch: true)
  tab.resize(width, height)
  tab.tap("Another delta")
  tab.type(field, "W".repeat(31))
  tab.press("enter")
  wait(250ms)
  (reason, dialog) = (tab.bounding_box(css("#refusal")), tab.bounding_box(css("dialog")))
  expect reason.height > 20.0 and reason.y + reason.height < dialog.y + dialog.height + 1.0

  last = "No. 40: {"W".repeat(30)}"
  for target in [field, "Save name", "Set out", last[..]] {
    tab.hover(target)
    box = tab.bounding_box(target)
    expect box.x >= 0.0 and box.x + box.width <= F64(width)
    expect box.y >= 0.0 and box.y + box.height <= F64(height)
  }

  expect not tab.overflows_horizontally(css("dialog"))
  tab.tap(last)
  expect tab.address() == "/?delta=40"
}

test "a name that's given in one tab stands in the other, which sails on" {
  set_time_limit(2m)
  (first, second) = (at_heron_reach(), set_out())
  name_chart(second, "Slack Water")
  wait(250ms)
  expect names(first) == ("Slack Water", ["No. 1: Slack Water"])
  click_view(first, pixel_in_view(first, 56.0, 115.0))
  expect first.has_text(css(".remark"), "67")
  for tab in [first, second] { tab.reload() }
  for tab in [first, second] {
    expect (tab.address(), hour_and_depths(tab))
      == ("/?delta=1", "Day 1, 07:04. Your chart, with 2 depths")
    expect names(tab) == ("Slack Water", ["No. 1: Slack Water"])
  }
}

test "the field follows another tab's naming, until something is typed in it" {
  set_time_limit(2m)
  (first, second) = (set_out(), set_out())
  first.click("Another delta")
  name_chart(second, "Slack Water")
  wait(250ms)
  expect first.value(field) == "Slack Water"
  first.type(field, "Mud")
  name_chart(second, "Silt")
  wait(250ms)
  expect first.value(field) == "Mud" and first.is_visible("No. 1: Silt")
}

test "naming in another tab doesn't stop a wait" {
  set_time_limit(2m)
  (first, second) = (set_out(), set_out())
  second.click("Another delta")
  second.type(field, "Slack Water")
  first.click("Wait for low water at 16:18")
  wait(500ms)
  second.click("Save name")
  wait(15s)
  expect text_of(first, ".hour") == "Day 1, 16:18" and names(first).0 == "Slack Water"
}

test "a tab that slept through a renaming doesn't bring the old name back" {
  set_time_limit(2m)
  tab = at_heron_reach()
  var shelf = stored_shelf(tab)
  shelf.journals[0] = shelf.journals[0].renamed("Slack Water", 0)
  store_text(tab, shelf_text(shelf.journals), is_heard: false)
  tab.press("space")
  wait_for_save()
  expect names(tab).0 == "Slack Water" and text_of(tab, ".hour") == "Day 1, 07:04"
}

type Meanwhile = sail | rename | tear_up

test "a name that couldn't be saved is saved later, unless another tab has since changed it" {
  set_time_limit(3m)
  (first, second) = (take_up(after([:wait(60)])), set_out())
  first.set_storage_full(true)
  name_chart(first, "Mud")
  expect shows(first, failure_notice) and names(first).0 == "Mud"
  first.set_storage_full(false)
  wait(250ms)
  expected = match each(Meanwhile.sail, :rename, :tear_up) {
    :sail => {
      second.press("space")
      "Mud"
    }
    :rename => {
      name_chart(second, "Silt")
      "Silt"
    }
    :tear_up => {
      tear_up(second)
      ""
    }
  }

  wait_for_save()
  first.reload()
  expect [first, second].map(tab => names(tab).0) == [expected, expected]
}

test "a chart that has gone missing from the shelf is put back whole, by naming or by an act" {
  set_time_limit(2m)
  tab = at_heron_reach()
  store_text(tab, `{"journals":[]}`)
  name_chart(tab, "Mud")
  expect (tab.address(), hour_and_depths(tab)) == one_cast
  store_text(tab, `{"journals":[]}`)
  tab.press("space")
  tab.reload()
  expect names(tab).0 == "Mud" and text_of(tab, ".hour") == "Day 1, 07:04"
}

test "How to play tells of names" {
  tab = set_out()
  tab.click("How to play")
  expect tab.is_visible("Name your chart.") and tab.has_text(css("dialog"), "up to 30 characters")
}
