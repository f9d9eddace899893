// Saved text that can't be read. It stays on offer until a yes, and then none of it is left.
//
// Such text is in the board's own place, or in a copy that desk's store made before saving over it.
// Text that the store can't read at all goes under KEY.unread, and later ones under KEY.unread.2
// and so on. Text that it would drop a part of goes under KEY.replaced. It never removes a copy.
// Stet doesn't document the numbered keys, so unreadable.tests fails if they change.
import storage
import ./rules/office { Refusal }
import ./saved_board { storage_key }

pub var is_found = newest_text() is not none

// Nothing reads this, but it listens for as long as it's declared. The store hears only of its own
// key, so without it a tab would go on offering a copy that another tab had discarded.
live other_tabs = storage.watch(storage_key, on.outside_change: look_again())

fn keys_from(prefix: Str) -> List<Text> {
  Storage.keys(:unsent).filter(key => key.starts_with(prefix))
}

fn newest_copy() -> Text? {
  keys = keys_from("{storage_key}.unread")
  Storage.get(:unsent, try keys.max_by(key => key.cut_last('.').1?.to_int() else 1))
}

// This asks the storage itself, since the store may not have taken in another tab's save.
pub fn in_place_of_board() -> Text? {
  text = try Storage.get(:unsent, storage_key)
  if saved_board.read(text) is none { text } else { none }
}

// The text is given as it stands, so that it can be mended by hand.
pub fn newest_text() -> Text? { in_place_of_board() else newest_copy() }

// Finding a copy is quicker than reading the board.
fn look_again() {
  @is_found = (newest_copy() else in_place_of_board()) is not none
}

// A save may come upon unreadable text that this tab hadn't heard of, and then it either copies
// that aside or fails. Any other save is spared reading the whole board again.
pub fn look_after_saving(has_failed: Bool) {
  if has_failed or newest_copy() is not none { look_again() }
}

// `agreed` is the text that the question was about. A yes doesn't cover any that has come since.
// Text that's in the board's own place is left to `clear_place`, since desk's store has that key.
pub fn discard(agreed: Text?, clear_place: fn()) {
  look_again()
  if newest_text() is some(text) and agreed != text { fail Refusal.changed_meanwhile }
  erase_copies()
  if in_place_of_board() is not none { clear_place() }
  look_again()
}

pub fn erase_copies() {
  for key in keys_from("{storage_key}.") { _ = Storage.set(:unsent, key, none) }
}
