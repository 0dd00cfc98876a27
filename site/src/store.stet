// The shelf in the browser's storage, which every tab shares.
import json
import storage
import ./rules/journal { Shelf }

// These slots only write, and show the notice when that fails. After a failure, a slot's own value
// no longer follows other tabs, so the storage is always read directly.
live voyages = storage.slot(key, "", from_text: as_read, to_text: as_written)
live set_aside = storage.slot(unread_key, "", from_text: as_read, to_text: as_written)

pub const key = "voyages"
const unread_key = "voyages.unread"

fn as_read(text: Str) -> Text? { text }

fn as_written(text: Text) -> Text { text }

pub fn read() -> Shelf {
  json.try_decode<Shelf>(Storage.get(:local, key) else "") else Shelf {}
}

// Returns whether the shelf was saved. Text that can't be read is set aside first.
pub fn write(shelf: Shelf) -> Bool {
  before = Storage.get(:local, key)
  if before is some(text) and json.try_decode<Shelf>(text) is none {
    @set_aside.set(text)
    if @set_aside.has_failed { return false }
  }

  text = json.encode(shelf)
  if before == text and not @voyages.has_failed { return true }
  @voyages.set(text)
  not @voyages.has_failed
}
