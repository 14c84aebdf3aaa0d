// The state of play.
import extra/undo { History }
import ./astronomer
import ./atlas { WorldNumber, world_at }
import ./calendar as calendars { Act, Calendar, Decree }
import ./verdict { judge_all }
import ./words

pub var number: WorldNumber = 1
pub var calendar = Calendar(world_at(1).custom())

// The month that the next decree is for.
pub var month = 0

// Which of the verdicts the keeper is looking at.
pub var watched = 0

// What came of the keeper's last move.
pub var news = ""

var history = History<Calendar>.new()

// The world and its sky follow from the number alone, so no decree can change them.
pub live world = world_at(@number)
pub live sky = @world.sky()
pub live fewest = astronomer.fewest_decrees(@world) else panic("this world can't be finished")

pub live verdicts = judge_all(@world, @calendar)
pub live kept_count = @verdicts.count(verdict => verdict.is_kept())
pub live can_undo = @history.can_undo()
pub live can_redo = @history.can_redo()

pub fn choose_month(index: Int) {
  if 0 <= index < @calendar.months.size { @month = index }
}

// A festival is moved only by the months before its own, so the last of those is chosen with it.
pub fn watch(index: Int) {
  @watched = index
  choose_month(@verdicts[index].occasion.date.month - 1)
}

pub fn proclaim(act: Act) {
  decree = Decree { act, month: @month }
  if @calendar.refusal(decree) is some(refusal) {
    @news = words.refusal_reason(refusal)
    return
  }

  @history.record(@calendar)
  adopt(@calendar.after(decree), words.slide_report(@calendar.custom.slide(act)))
}

pub fn toggle_leap() {
  proclaim(if @calendar.months[@month].has_leap() { :strike_leap } else { :insert_leap })
}

pub fn undo_move() {
  var earlier = copy @calendar
  if @history.undo(edit earlier) { adopt(earlier, "Undone.") }
}

pub fn redo_move() {
  var later = copy @calendar
  if @history.redo(edit later) { adopt(later, "Done again.") }
}

pub fn start_over() {
  @history.record(@calendar)
  adopt(Calendar(@calendar.custom), "Every decree is repealed.")
}

fn adopt(next: Calendar, headline: Str) {
  @news = headline + words.outcome(@verdicts, judge_all(@world, next))
  @calendar = next
}
