// The keeper's progress, and the only code that reads or writes the browser's storage.
import json
import ./atlas { WorldNumber }
import ./pins { Position }
import ./progress as format { Progress }
import ./salvage { is_damaged, read_save }
import ./world { World }

pub const save_key = "progress"
const unread_key = "progress.unread"

// The save, as this tab last read or wrote it.
var saved_text = stored_text()

// What that holds, and whatever this tab has played since and couldn't save.
pub var progress = progress_in(@saved_text)

pub var last_save_failed = false
pub var save_attempts = 0

fn stored_text() -> Text? { Storage.get(:local, save_key) }

fn progress_in(text: Text?) -> Progress { read_save(text else return Progress {}) else Progress {} }

pub fn is_save_damaged() -> Bool { @saved_text is some(text) and is_damaged(text) }

// Takes in what other tabs have saved. A tab can miss the news of that, so it also looks before
// each change of its own.
pub fn catch_up() {
  text = stored_text()
  if text == @saved_text { return }
  @progress = @progress.caught_up(progress_in(@saved_text), progress_in(text))
  @saved_text = text
}

pub fn record_visit(number: WorldNumber) {
  catch_up()
  @progress.last_world = number
  save()
}

// Records a move from `seen`, the position that the keeper was looking at. Returns false if another
// tab has replaced that, and the move isn't made.
pub fn record_move(number: WorldNumber, world: World, seen: Position, next: Position) -> Bool {
  catch_up()
  is_made = @progress.note(number, world, seen, next)

  // Even a move that isn't made is a chance to save the earlier ones that couldn't be.
  if is_made or @last_save_failed { save() }
  is_made
}

fn save() {
  written = store(@progress, @saved_text)
  @save_attempts += 1
  @last_save_failed = written is none
  if written is some(text) { @saved_text = text }
}

// Saves `progress` in place of `old_text`. Returns the text that's saved, or none if it wasn't.
pub fn store(progress: Progress, old_text: Text?) -> Text? {
  // A damaged save is never overwritten until its text has been set aside.
  claim before Storage.set_if_unchanged(_, _, replaced, _) {
    if replaced is some(text) and is_damaged(text) {
      last Storage.set(:local, unread_key, some(text)) returned true
    }
  }

  // Nor is the save written without a look at what's there.
  claim before Storage.set(_, key, _) { key != save_key }

  // It answers that the progress is saved exactly when the browser has taken it.
  claim (result is not none)
    == Storage.set_if_unchanged(:local, save_key, old_text, json.encode(progress)) returned true

  if old_text is some(text) and is_damaged(text) {
    if not Storage.set(:local, unread_key, text) { return none }
  }

  new_text = json.encode(progress)
  if Storage.set_if_unchanged(:local, save_key, old_text, new_text) { new_text } else { none }
}
