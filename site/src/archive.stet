// The only code that reads or writes the browser's storage.
import json
import ./progress { Progress }
import ./salvage { is_damaged }

pub const save_key = "progress"
pub const unread_key = "progress.unread"

pub fn stored_text() -> Text? { Storage.get(:local, save_key) }

// Saves `progress` in place of `old_text`. Returns the text that's saved, or none if it wasn't.
pub fn store(progress: Progress, old_text: Text?) -> Text? {
  if old_text is some(text) and is_damaged(text) { _ = Storage.set(:local, unread_key, text) }
  new_text = json.encode(progress)
  if Storage.set_if_unchanged(:local, save_key, old_text, new_text) { new_text } else { none }
}
