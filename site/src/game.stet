// The state of play.
import storage
import extra/undo { History }
import ./archive
import ./astronomer
import ./atlas { WorldNumber, fewest_at, world_at }
import ./calendar as calendars { Act, Calendar, Decree }
import ./pins { Position }
import ./progress as saving { Progress }
import ./reach { days_in_reach }
import ./salvage { is_damaged, read_save }
import ./verdict { is_finished, judge_all }
import ./words

// The save, as this tab last read or wrote it.
var saved_text = archive.stored_text()

// What that holds, and whatever this tab has played since and couldn't save.
pub var progress = progress_in(@saved_text)

// How many saves have failed since the last that didn't.
pub var failed_saves = 0

live other_tabs = storage.watch(archive.save_key, on.outside_change: catch_up())

// Each tab stays in its own world, and a new one opens in the last that was visited.
pub var number: WorldNumber = @progress.last_world

// The month that the next decree is for.
pub var month = 0

// Which of the verdicts the keeper is looking at.
pub var watched = 0

// What came of the keeper's last move.
pub var news = if @saved_text is some(text) and is_damaged(text) {
  "Some of your saved progress couldn’t be read."
} else {
  ""
}

var history = History<Position>.new()

// The world and its sky follow from the number alone, so no decree can change them.
pub live world = world_at(@number)
pub live sky = @world.sky()
pub live fewest = fewest_at(@number)

// Every page test checks this after each of its steps.
tested claim @sky == @world.sky()

pub live position = @progress.position(@number, @world)
pub live calendar = @position.calendar
pub live fixed_count = @position.fixed_count()
pub live best_calendar = @progress.best_calendar(@number, @world)
pub live verdicts = judge_all(@world, @calendar)
pub live kept_count = @verdicts.count(verdict => verdict.is_kept())
pub live is_won = is_finished(@world, @calendar)
pub live seals = astronomer.seals(@calendar.decree_count(), @fewest)
pub live reach = days_in_reach(@position, @verdicts[@watched].occasion)
pub live outlook = astronomer.outlook(@world, @position)
pub live has_decrees_to_clear = @calendar.decrees_from(@month) > 0
pub live can_undo = @history.can_undo()
pub live can_redo = @history.can_redo()

// The position that the history leads back from.
var last_seen: Position = @position

pub fn visit(destination: WorldNumber) {
  if destination == @number { return }
  catch_up()
  @number = destination
  @month = 0
  @watched = 0
  forget_moves()
  @progress.last_world = destination
  save()
}

fn progress_in(text: Text?) -> Progress { read_save(text else return Progress {}) else Progress {} }

// Takes in what other tabs have saved. A tab can miss the news of that, so it also looks before
// each change of its own.
fn catch_up() {
  text = archive.stored_text()
  if text == @saved_text { return }
  @progress = @progress.caught_up(progress_in(@saved_text), progress_in(text))
  @saved_text = text

  // All the worlds are saved together, so the other tab may have left this one as it was.
  if @position != @last_seen { forget_moves() }
}

fn save() {
  if archive.store(@progress, @saved_text) is some(text) {
    @saved_text = text
    @failed_saves = 0
  } else {
    @failed_saves += 1
  }
}

// Otherwise Undo would bring in another world's calendar, or erase another tab's work.
fn forget_moves() {
  @history.clear()
  @last_seen = @position
  @news = ""
}

pub fn choose_month(index: Int) {
  if 0 <= index < @calendar.months.size { @month = index }
}

// A festival is moved only by the months before its own, so the last of those is chosen with it.
pub fn watch(index: Int) {
  @watched = index
  choose_month(@verdicts[index].occasion.date.month - 1)
}

pub fn proclaim(act: Act) {
  decree = Decree { act, month: @month }
  if @position.obstacle(decree) is some(obstacle) {
    @news = words.refusal_report(@position, decree, obstacle)
    return
  }

  @history.record(@position)
  adopt(@position.after(decree), words.slide_report(@calendar.custom.slide(act)))
}

pub fn toggle_leap() {
  proclaim(if @calendar.months[@month].has_leap() { :strike_leap } else { :insert_leap })
}

pub fn toggle_pin() {
  occasion = @verdicts[@watched].occasion
  was_pinned = @position.pins.has(occasion)
  var next = copy @position
  if was_pinned {
    next.unpin(occasion)
  } else if not next.pin(occasion) {
    @news = "Only a kept festival can be pinned."
    return
  }

  @history.record(@position)
  adopt(
    next,
    "{words.occasion_title(occasion)} is {if was_pinned { "unpinned" } else { "pinned" }}.",
  )
}

pub fn ask_astronomer() {
  match astronomer.hint(@world, @position) {
    some(:proclaim(decree)) => {
      @month = decree.month
      @news = words.counsel(@world, decree)
    }
    some(:unpin(occasion)) => {
      watch(@verdicts.find_where(it => it.occasion == occasion) else panic("a pin has no festival"))
      @news = "The astronomer would unpin {words.occasion_title(occasion)}."
    }
    none => @news = "The astronomer wouldn’t change a thing."
  }
}

pub fn undo_move() {
  var earlier = copy @position
  if @history.undo(edit earlier) { adopt(earlier, "Undone.") }
}

pub fn redo_move() {
  var later = copy @position
  if @history.redo(edit later) { adopt(later, "Done again.") }
}

pub fn start_over() {
  replace_calendar(Calendar(@calendar.custom), "Every decree is repealed.")
}

pub fn clear_from_here() {
  if not @has_decrees_to_clear { return }
  if @position.obstacle_to_clearing(@month) is some(obstacle) {
    @news = words.clearing_refusal(@calendar, @month, obstacle)
    return
  }

  headline = words.clearing_report(@world, @month, @calendar.decrees_from(@month))
  @history.record(@position)
  adopt(@position.cleared_from(@month), headline)
}

pub fn restore_best() {
  best = @best_calendar else return
  replace_calendar(best, "Your best calendar is restored.")
}

// This pulls every pin, in the same move.
fn replace_calendar(next: Calendar, headline: Str) {
  pulled = if @position.pins.is_empty() { "" } else { " Every pin is pulled." }
  @history.record(@position)
  adopt(Position(@sky, next), headline + pulled)
}

fn adopt(next: Position, headline: Str) {
  @news = headline + words.outcome(@verdicts, judge_all(@world, next.calendar))
  (here, this_world, seen) = (@number, @world, @position)
  catch_up()
  if @progress.note(here, this_world, seen, next) {
    // This is `next`, with its pins in the order in which they're always read.
    @last_seen = @position
    save()
  } else {
    @news = "Another tab has changed this calendar, so your move wasn’t made."
    if @failed_saves > 0 { save() }
  }
}
