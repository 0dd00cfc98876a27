// The shelf in the browser's storage, which every tab shares.
import storage
import widgets/toasts
import ./rules/journal { Shelf }
import ./rules/transcript { Transcript }

// These slots only write, and show the notice when that fails. After a failure, a slot's own value
// no longer follows other tabs, so the storage is always read directly.
live voyages = storage.slot(key, "", from_text: as_read, to_text: as_written)
live set_aside = storage.slot(unread_key, "", from_text: as_read, to_text: as_written)

pub const key = "voyages"
const unread_key = "voyages.unread"

fn as_read(text: Str) -> Text? { text }

fn as_written(text: Text) -> Text { text }

// What was in the storage when this tab last looked.
var seen = Transcript()

pub fn read() -> Shelf {
  look()
  @seen.shelf()
}

fn look() {
  text = Storage.get(:local, key) else Transcript().text
  if text == @seen.text { return }
  @seen = Transcript.read(text, @seen)
  if @seen.is_damaged {
    toasts.show(
      "A saved chart couldn't be read, so its delta starts afresh.",
      kind: :warning,
      duration: 0s,
    )
  }
}

// Returns whether the shelf was saved.
pub fn write(shelf: Shelf) -> Bool {
  look()
  if not set_damage_aside() { return false }
  next = Transcript.of(shelf, @seen)
  if next.text == @seen.text and not @voyages.has_failed { return true }
  @voyages.set(next.text)
  if @voyages.has_failed { return false }
  @seen = next
  true
}

// A damaged text goes after any that were set aside before. Returns false if there's no room.
fn set_damage_aside() -> Bool {
  if not @seen.is_damaged and not @set_aside.has_failed { return true }
  var texts = Storage.get(:local, unread_key) else ""
  if @seen.is_damaged and not texts.contains(@seen.text) {
    texts.add(if texts.is_empty() { @seen.text } else { "\n{@seen.text}" })
  }

  @set_aside.set(texts)
  not @set_aside.has_failed
}
