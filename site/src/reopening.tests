// A voyage reopens as it was left.
import test_tabs { BrowserTab, css, wait }
import ./playing {
  after, chart_label, click_on_chart, hold_key, move_to, name_chart, names, set_out, shows, take_up,
  tear_up, text_of,
}
import ./rules/grid { Cell }
import ./stored { failure_notice, stored_shelf, stored_text, wait_for_save }

with test_tabs

fn lie_of(tab: BrowserTab) -> Text { "{text_of(tab, ".heading")} at {text_of(tab, ".hour")}" }

// A quarter turn to the right.
fn turn(tab: BrowserTab) { hold_key(tab, "right", 1s) }

test "a turn on the spot is kept by a reload, and by a visit to another delta" {
  set_time_limit(2m)
  tab = set_out()
  tab.press("space")
  wait_for_save()
  turn(tab)
  tab.reload()
  expect lie_of(tab) == "Heading east at Day 1, 07:02"
  expect chart_label(tab) == "Your chart, with 1 depth"
  turn(tab)
  move_to(tab, 2)
  move_to(tab, 1)
  expect lie_of(tab) == "Heading south at Day 1, 07:02"
}

fn with_one_cast() -> BrowserTab {
  take_up(after([:cast(Cell { x: 56, y: 114 })]), heading: 3.14)
}

type Deed = turning | poling | piloting | casting | naming | tearing_up

fn carry_out(tab: BrowserTab, deed: Deed) {
  match deed {
    :turning => turn(tab)
    :poling => hold_key(tab, "up", 500ms)
    // The pilot is stopped as he brings the boat round, before it has left its spot.
    :piloting => {
      click_on_chart(tab, 56.0, 114.0)
      wait(250ms)
      tab.press("left")
    }
    :casting => tab.press("space")
    :naming => name_chart(tab, "Mud")
    :tearing_up => tear_up(tab)
  }
}

type Leaving = reload | visit | reload_once_there_is_room

test "whatever was done last, and however the voyage is left, it reopens as it was" {
  set_time_limit(5m)
  leaving = each(Leaving.all)
  tab = with_one_cast()
  for deed in [Deed.piloting, :turning, :poling, :casting, :naming, :tearing_up] {
    if leaving == :reload_once_there_is_room { tab.set_storage_full(true) }
    if deed != :piloting { turn(tab) }
    carry_out(tab, deed)
    left = (deed, lie_of(tab), text_of(tab, ".places"))
    if leaving == :reload_once_there_is_room {
      wait_for_save()
      tab.set_storage_full(false)
    }

    if leaving == :visit {
      move_to(tab, 2)
      move_to(tab, 1)
    } else {
      tab.reload()
    }

    expect (deed, lie_of(tab), text_of(tab, ".places")) == left
  }
}

test "what a tab saves late doesn't turn a boat that another tab has turned since" {
  set_time_limit(2m)
  (first, second) = (with_one_cast(), set_out())
  first.set_storage_full(true)
  carry_out(first, each(Deed.turning, :casting, :naming, :tearing_up))
  wait_for_save()
  first.set_storage_full(false)
  hold_key(second, "left", 1s)
  wait_for_save()
  first.visit("/?delta=2")
  second.reload()
  expect text_of(second, ".heading") == "Heading east"
}

test "a tab that's only named or left doesn't undo another's turn" {
  set_time_limit(2m)
  (first, second) = (with_one_cast(), set_out())
  turn(first)
  wait_for_save()
  name_chart(second, "Mud")
  wait_for_save()
  second.visit("/?delta=2")
  first.reload()
  expect lie_of(first) == "Heading west at Day 1, 07:02"
}

test "a turn that's saved doesn't stop or turn the boat in another tab" {
  set_time_limit(2m)
  (first, second) = (with_one_cast(), set_out())
  first.key_down("right")
  wait(750ms)
  first.key_up("right")

  // The turn is saved in the first second of this wait.
  second.click("Wait for low water at 16:18")
  wait(6s)
  expect lie_of(second) == "Heading south at Day 1, 16:18"
}

test "a turn that's saved late stands, beside a name that another tab has given since" {
  set_time_limit(2m)
  (first, second) = (take_up(after([:cast(Cell { x: 56, y: 114 })])), set_out())
  first.set_storage_full(true)
  turn(first)
  wait_for_save()
  expect shows(first, failure_notice)
  first.set_storage_full(false)
  name_chart(second, "Silt")
  first.visit("/?delta=2")
  second.reload()
  expect lie_of(second) == "Heading east at Day 1, 07:02" and names(second).1 == ["No. 1: Silt"]
}

test "stamps from the year 2100 give way to a turn, a name and a tearing up, in the same form" {
  set_time_limit(2m)
  tab = set_out(
    saved: `{"journals":[{"number":1,"heading":1.57,"acts":[12828],"name":"Mud",`
      + `"named_at":4102444800000,"serial":7,"steered_at":4102444800000}]}`
  )
  expect lie_of(tab) == "Heading east at Day 1, 07:02"
  turn(tab)
  name_chart(tab, "Silt")
  tab.reload()
  expect lie_of(tab) == "Heading south at Day 1, 07:02" and names(tab).1 == ["No. 1: Silt"]
  turned = stored_shelf(tab).journal_for(1)
  steered_at = turned.steered_at else panic("the turn has no stamp")
  expect stored_text(tab)
    == `{"journals":[{"number":1,"heading":`
      + "{turned.heading}"
      + `,"acts":[12828],"name":"Silt",`
      + `"named_at":4102444800001,"serial":7,"steered_at":`
      + "{steered_at}}]}"

  tear_up(tab)
  tab.reload()
  expect lie_of(tab) == "Heading north at Day 1, 07:00"
  expect chart_label(tab) == "Your chart, with 0 depths" and names(tab) == ("", [])
  expect stored_text(tab)
    == `{"journals":[{"number":1,"heading":0,"acts":[],"named_at":4102444800002,"serial":8,`
      + `"steered_at":`
      + "{steered_at + 1}}]}"
}
