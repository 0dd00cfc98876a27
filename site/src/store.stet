// The shelf in the browser's storage, which every tab shares. Text that couldn't be read there is
// *unread*, and is kept under a key of its own before it's saved over.
import storage
import widgets/toasts
import ./rules/shelf { Shelf }
import ./rules/transcript { Transcript }

// These slots only write, and show the notice when that fails. After a failure, a slot's own value
// no longer follows other tabs, so the storage is always read directly.
live voyages_slot = storage.slot(key, "", from_text: as_read, to_text: as_written)
live unread_slot = storage.slot(unread_key, "", from_text: as_read, to_text: as_written)

pub const key = "voyages"
const unread_key = "voyages.unread"

fn as_read(text: Str) -> Text? { text }

fn as_written(text: Text) -> Text { text }

// What was in the storage when this tab last looked.
var seen = Transcript()

pub fn read() -> Shelf {
  look()
  @seen.shelf()
}

fn look() {
  text = Storage.get(:local, key) else Transcript().text
  if text == @seen.text { return }
  @seen = Transcript.read(text, @seen)
  if @seen.is_damaged {
    toasts.show(
      "A saved chart couldn't be read, so its delta starts afresh.",
      kind: :warning,
      duration: 0s,
    )
  }
}

// Returns whether the shelf was saved.
pub fn write(shelf: Shelf) -> Bool {
  look()
  next = Transcript.of(shelf, @seen)
  if not write_with_unread(next.text) { return false }
  @seen = next
  true
}

// The unread texts are kept whole if there's room. If not, they lose the journals that are on the
// shelf anyway.
fn write_with_unread(voyages: Str) -> Bool {
  earlier_unread = stored_unread()
  new_unread = if @seen.is_damaged { @seen.text[..] } else { "" }
  if write_unread_first(voyages, appended(earlier_unread, new_unread)) == :saved { return true }

  least_unread = appended(@seen.remainder_of(earlier_unread), @seen.remainder_of(new_unread))
  match write_unread_first(voyages, least_unread) {
    :saved => true
    :no_room_for_voyages => false
    :no_room_for_unread => write_voyages_first(voyages, least_unread)
  }
}

// Starts a new line for `more`, unless the text has that already.
fn appended(text: Str, more: Str) -> Text {
  if text.contains(more) { text } else if text.is_empty() { more } else { "{text}\n{more}" }
}

type Attempt = saved | no_room_for_unread | no_room_for_voyages

// In this order, nothing is saved over until it has been kept.
fn write_unread_first(voyages: Str, unread: Str) -> Attempt {
  if not set_unread(unread) { return :no_room_for_unread }
  if set_voyages(voyages) { :saved } else { :no_room_for_voyages }
}

// Saving over a damaged text may make the room that its unread part needs. If that still doesn't
// fit, the text is put back.
fn write_voyages_first(voyages: Str, unread: Str) -> Bool {
  if not set_voyages(voyages) { return false }
  if set_unread(unread) { return true }
  @voyages_slot.set(@seen.text)
  false
}

// These two return whether there was room. A slot that has failed is set even to the text that it
// has, since only a save that works clears the failure.
fn set_voyages(voyages: Str) -> Bool {
  if voyages != @seen.text or @voyages_slot.has_failed { @voyages_slot.set(voyages) }
  not @voyages_slot.has_failed
}

fn set_unread(unread: Str) -> Bool {
  if unread != stored_unread() or @unread_slot.has_failed { @unread_slot.set(unread) }
  not @unread_slot.has_failed
}

fn stored_unread() -> Text { Storage.get(:local, unread_key) else "" }
