// The only code that reads or writes the browser's storage.
import json
import ./progress { Progress }
import ./salvage { is_damaged }

pub const save_key = "progress"
const unread_key = "progress.unread"

pub fn stored_text() -> Text? { Storage.get(:local, save_key) }

// Saves `progress` in place of `old_text`. Returns the text that's saved, or none if it wasn't.
pub fn store(progress: Progress, old_text: Text?) -> Text? {
  // A damaged save is never overwritten until its text has been set aside.
  claim before Storage.set_if_unchanged(_, _, replaced, _) {
    if replaced is some(text) and is_damaged(text) {
      last Storage.set(:local, unread_key, some(text)) returned true
    }
  }

  // Nor is the save written without a look at what's there.
  claim before Storage.set(_, key, _) { key != save_key }

  // It answers that the progress is saved exactly when the browser has taken it.
  claim (result is not none)
    == Storage.set_if_unchanged(:local, save_key, old_text, json.encode(progress)) returned true

  if old_text is some(text) and is_damaged(text) {
    if not Storage.set(:local, unread_key, text) { return none }
  }

  new_text = json.encode(progress)
  if Storage.set_if_unchanged(:local, save_key, old_text, new_text) { new_text } else { none }
}
