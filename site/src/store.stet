// The shelf in the browser's storage, which every tab shares.
import storage
import widgets/toasts
import ./rules/shelf { Shelf }
import ./rules/transcript { Transcript }

// These slots only write, and show the notice when that fails. After a failure, a slot's own value
// no longer follows other tabs, so the storage is always read directly.
live voyages = storage.slot(key, "", from_text: as_read, to_text: as_written)
live set_aside = storage.slot(unread_key, "", from_text: as_read, to_text: as_written)

pub const key = "voyages"
const unread_key = "voyages.unread"

fn as_read(text: Str) -> Text? { text }

fn as_written(text: Text) -> Text { text }

// What was in the storage when this tab last looked.
var seen = Transcript()

pub fn read() -> Shelf {
  look()
  @seen.shelf()
}

fn look() {
  text = Storage.get(:local, key) else Transcript().text
  if text == @seen.text { return }
  @seen = Transcript.read(text, @seen)
  if @seen.is_damaged {
    toasts.show(
      "A saved chart couldn't be read, so its delta starts afresh.",
      kind: :warning,
      duration: 0s,
    )
  }
}

// Returns whether the shelf was saved. A damaged text is set aside, after any that were before. If
// there's no room for those whole, they lose the journals that are on the shelf anyway.
pub fn write(shelf: Shelf) -> Bool {
  look()
  next = Transcript.of(shelf, @seen)
  earlier = Storage.get(:local, unread_key) else ""
  damaged = if @seen.is_damaged { @seen.text[..] } else { "" }
  is_saved = keep_aside(joined(earlier, damaged)) and keep(next.text)
    or squeeze_in(next.text, joined(@seen.remainder_of(earlier), @seen.remainder_of(damaged)))
  if is_saved { @seen = next }
  is_saved
}

fn joined(earlier: Str, text: Str) -> Text {
  if earlier.contains(text) {
    earlier
  } else if earlier.is_empty() {
    text
  } else {
    "{earlier}\n{text}"
  }
}

// Either write may make the room that the other needs. If what's unread still doesn't fit, the text
// that it came from is put back.
fn squeeze_in(text: Str, unread: Str) -> Bool {
  _ = keep_aside(unread)
  if not keep(text) { return false }
  if keep_aside(unread) { return true }
  @voyages.set(@seen.text)
  false
}

fn keep(text: Str) -> Bool {
  if text != @seen.text or @voyages.has_failed { @voyages.set(text) }
  not @voyages.has_failed
}

fn keep_aside(texts: Str) -> Bool {
  is_new = texts != (Storage.get(:local, unread_key) else "")
  if is_new or @set_aside.has_failed { @set_aside.set(texts) }
  not @set_aside.has_failed
}
