// Saved text that can't be read.
import test_tabs { wait }
import ./playing { move_to, set_out, shows, text_of }
import ./stored {
  damage_notice, failure_notice, store_text, stored_shelf, stored_text, stored_voyage, unread_text,
  wait_for_save,
}

with test_tabs

test "a save that can't be read gives a new voyage, and a notice that can be dismissed" {
  tab = set_out(saved: each(`{"journals":[{"number":1,"acts":[0,99999]}]}`, "mud"))
  expect text_of(tab, ".hour") == "Day 1, 07:00" and shows(tab, damage_notice)
  tab.click("Dismiss")
  tab.press("space")
  wait_for_save()
  expect text_of(tab, ".hour") == "Day 1, 07:02" and not shows(tab, damage_notice)
}

test "one damaged voyage starts afresh, and the others open" {
  set_time_limit(2m)
  saved = `{"journals":[{"number":1,"acts":[-60]},{"number":2,"acts":[0,99999]},`
    + `{"number":3,"acts":[-120]}]}`
  tab = set_out(saved: saved)
  expect text_of(tab, ".hour") == "Day 1, 08:00" and shows(tab, damage_notice)
  move_to(tab, 2)
  expect text_of(tab, ".hour") == "Day 1, 07:00"
  move_to(tab, 3)
  expect text_of(tab, ".hour") == "Day 1, 09:00"
  tab.press("space")
  tab.reload()
  expect text_of(tab, ".hour") == "Day 1, 09:02" and not shows(tab, damage_notice)
  move_to(tab, 1)
  expect text_of(tab, ".hour") == "Day 1, 08:00"
  expect unread_text(tab) == saved
}

test "however and wherever a voyage is damaged, the rest are kept, and no text is lost" {
  set_time_limit(5m)
  damaged = [
    `{"number":1000,"acts":[0]}`,
    `{"number":2,"acts":"mud"}`,
    `{"number":2,"actz":[0]}`,
    `{"number":2,"acts":[0,?]}`,
    `{"number":2,"acts":[0,`,
    `{"number":3,"acts":[0]}`,
    "null",
  ]
  tab = set_out()
  var texts = List<Text>()
  for index, voyage in damaged {
    var voyages: List<Text> = [`{"number":1,"acts":[-60]}`, `{"number":3,"acts":[-120]}`]
    voyages.insert(index % 3, voyage)
    saved = `{"journals":[` + voyages.join(",") + "]}"
    store_text(tab, saved, is_heard: false)
    tab.reload()
    expect (voyage, text_of(tab, ".hour"), shows(tab, damage_notice))
      == (voyage, "Day 1, 08:00", true)
    expect stored_shelf(tab).journal_for(3).acts == [-120]

    texts.push(saved)
    unread = unread_text(tab) else ""
    expect texts.all(text => unread.contains(text))
  }
}

test "damaged text isn't saved over until there's room to set it aside" {
  tab = set_out(saved: "mud")
  tab.set_storage_full(true)
  tab.press("space")
  wait_for_save()
  expect shows(tab, failure_notice) and stored_text(tab) == "mud"
  tab.set_storage_full(false)
  tab.press("space")
  wait_for_save()
  expect not shows(tab, failure_notice) and unread_text(tab) == "mud"
  expect stored_shelf(tab).journal_for(1).acts.size == 2
}

test "each damaged text is kept once, on a line of its own" {
  set_time_limit(2m)
  tab = set_out()
  for text in ["mud", "silt", "mud"] {
    store_text(tab, text, is_heard: false)
    tab.reload()
    tab.press("space")
    wait_for_save()
    expect stored_voyage(tab).log.size == 1
  }

  expect unread_text(tab) == "mud\nsilt"
}
