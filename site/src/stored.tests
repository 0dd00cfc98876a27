// What the page's tests share for reading and writing the browser's storage.
import json
import test_tabs { BrowserTab, wait }
import ./rules/journal { Journal }
import ./rules/shelf { Shelf }
import ./rules/terrain { Number }
import ./rules/voyage { Voyage }

pub const damage_notice = "A saved chart couldn't be read"
pub const failure_notice = "Your changes couldn't be saved on this device."

// A tab tries to save a second after a change. This waits for that, and for one more frame.
pub fn wait_for_save() { wait(1250ms) }

pub fn stored_text(tab: BrowserTab) -> Text? { tab.stored(:local, "voyages") }

pub fn unread_text(tab: BrowserTab) -> Text? { tab.stored(:local, "voyages.unread") }

pub fn stored_shelf(tab: BrowserTab) -> Shelf { json.decode<Shelf>(stored_text(tab) else "\{}") }

pub fn stored_voyage(tab: BrowserTab, number: Number = 1) -> Voyage {
  stored_shelf(tab).journal_for(number).replay()
}

pub fn journal_of(number: Number, trip: Voyage, heading: F64) -> Journal {
  Journal { number, heading }.with_acts_of(trip)
}

pub fn shelf_text(take journals: List<Journal>) -> Text { json.encode(Shelf { journals }) }

// Writes the text, as another tab would.
pub fn store_text(tab: BrowserTab, text: Str, is_heard: Bool = true) {
  tab.store(:local, "voyages", text, is_heard: is_heard)
}

// Saves just this voyage through delta no. 1, as another tab would.
pub fn save_elsewhere(tab: BrowserTab, trip: Voyage, is_heard: Bool = true) {
  store_text(tab, shelf_text([journal_of(1, trip, 0.0)]), is_heard: is_heard)
  wait(250ms)
}

// Adds a wait of ten minutes to a saved voyage, as another tab would.
pub fn sail_elsewhere(tab: BrowserTab, number: Number, is_heard: Bool) {
  shelf = stored_shelf(tab)
  longer = Journal { number, acts: shelf.journal_for(number).acts + [-10] }
  others = shelf.journals.filter(journal => journal.number != number)
  store_text(tab, shelf_text(others + [longer]), is_heard: is_heard)
}
