// The state of play.
import storage
import extra/undo { History }
import ./archive
import ./astronomer
import ./atlas { WorldNumber, fewest_at, world_at }
import ./calendar as calendars { Act, Calendar, Decree }
import ./pins { Position }
import ./reach { days_in_reach }
import ./verdict { is_finished, judge_all }
import ./words

live other_tabs = storage.watch(archive.save_key, on.outside_change: follow_other_tabs())

// Each tab stays in its own world, and a new one opens in the last that was visited.
pub var number: WorldNumber = archive.progress.last_world

// The month that the next decree is for.
pub var month = 0

// Which of the verdicts the keeper is looking at.
pub var watched = 0

// What came of the keeper's last move.
pub var news = if archive.is_save_damaged() { words.damaged_save } else { "" }

var history = History<Position>.new()

// The world and its sky follow from the number alone, so no decree can change them.
pub live world = world_at(@number)
pub live sky = @world.sky()
pub live fewest = fewest_at(@number)

// Every page test checks this after each of its steps.
tested claim @sky == @world.sky()

pub live position = archive.progress.position(@number, @world)
pub live calendar = @position.calendar
pub live fixed_count = @position.fixed_count()
pub live best_calendar = archive.progress.best_calendar(@number, @world)
pub live verdicts = judge_all(@world, @calendar)
pub live kept_count = @verdicts.count(verdict => verdict.is_kept())
pub live is_won = is_finished(@world, @calendar)
pub live seals = astronomer.seals(@calendar.decree_count(), @fewest)
pub live reach = days_in_reach(@position, @verdicts[@watched].occasion)
pub live outlook = astronomer.outlook(@world, @position)
pub live has_decrees_to_clear = @calendar.decrees_from(@month) > 0
pub live can_undo = @history.can_undo()
pub live can_redo = @history.can_redo()

pub fn visit(destination: WorldNumber) {
  if destination == @number { return }
  archive.record_visit(destination)
  @number = destination
  @month = 0
  @watched = 0
  forget_moves()
}

fn follow_other_tabs() {
  seen = @position
  archive.catch_up()

  // All the worlds are saved together, so the other tab may have left this one as it was.
  if @position != seen { forget_moves() }
}

// Otherwise Undo would bring in another world's calendar, or erase another tab's work.
fn forget_moves() {
  @history.clear()
  @news = ""
}

pub fn choose_month(index: Int) {
  if 0 <= index < @calendar.months.size { @month = index }
}

// A festival is moved only by the months before its own, so the last of those is chosen with it.
pub fn watch(index: Int) {
  @watched = index
  choose_month(@verdicts[index].occasion.date.month - 1)
}

pub fn proclaim(act: Act) {
  decree = Decree { act, month: @month }
  if @position.obstacle(decree) is some(obstacle) {
    @news = words.refusal_report(@position, decree, obstacle)
    return
  }

  make_move(@position.after(decree), words.slide_report(@calendar.custom.slide(act)))
}

pub fn toggle_leap() {
  proclaim(if @calendar.months[@month].has_leap() { :strike_leap } else { :insert_leap })
}

pub fn toggle_pin() {
  occasion = @verdicts[@watched].occasion
  was_pinned = @position.pins.has(occasion)
  var next = copy @position
  if was_pinned {
    next.unpin(occasion)
  } else if not next.pin(occasion) {
    @news = words.not_kept
    return
  }

  make_move(next, words.pin_report(occasion, not was_pinned))
}

pub fn ask_astronomer() {
  hint = astronomer.hint(@world, @position)
  @news = words.counsel(@world, hint)
  match hint {
    some(:proclaim(decree)) => @month = decree.month
    some(:unpin(occasion)) => {
      watch(@verdicts.find_where(it => it.occasion == occasion) else panic("a pin has no festival"))
    }
    none => {}
  }
}

pub fn undo_move() {
  var earlier = copy @position
  if @history.undo(edit earlier) { adopt(earlier, words.undone) }
}

pub fn redo_move() {
  var later = copy @position
  if @history.redo(edit later) { adopt(later, words.redone) }
}

pub fn start_over() {
  replace_calendar(Calendar(@calendar.custom), words.started_over)
}

pub fn clear_from_here() {
  if not @has_decrees_to_clear { return }
  if @position.obstacle_to_clearing(@month) is some(obstacle) {
    @news = words.clearing_refusal(@calendar, @month, obstacle)
    return
  }

  headline = words.clearing_report(@world, @month, @calendar.decrees_from(@month))
  make_move(@position.cleared_from(@month), headline)
}

pub fn restore_best() {
  best = @best_calendar else return
  replace_calendar(best, words.best_restored)
}

// This pulls every pin, in the same move.
fn replace_calendar(next: Calendar, headline: Str) {
  make_move(Position(@sky, next), headline + words.pins_pulled(@position.pins))
}

// Makes a new move, which Undo can take back.
fn make_move(next: Position, headline: Str) {
  @history.record(@position)
  adopt(next, headline)
}

// Puts the keeper in this position, whether by a new move, by Undo or by Redo.
fn adopt(next: Position, headline: Str) {
  report = headline + words.outcome(@verdicts, judge_all(@world, next.calendar))
  if archive.record_move(@number, @world, @position, next) {
    @news = report
  } else {
    forget_moves()
    @news = words.stale_move
  }
}
