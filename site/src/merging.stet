// Merges what a tab has played and couldn't save with what another tab has saved meanwhile.
part of progress

// What a tab has once it finds that `newer` has been saved in place of `older`. Until then it had
// `self`, which is `older` and whatever the tab has played and couldn't save.
pub fn Progress.caught_up(self, older: Progress, newer: Progress) -> Progress {
  // Where this tab has nothing unsaved, other tabs' work is kept just as it is.
  claim every number: Int {
    if @records.get(number) == older.records.get(number) {
      result.records.get(number) == newer.records.get(number)
    }
  }

  // Where no other tab has saved anything, so is this tab's.
  claim every number: WorldNumber {
    if @records.has(number) and newer.records.get(number) == older.records.get(number) {
      result.records.get(number) == @records.get(number)
    }
  }

  var merged = copy newer
  if newer.last_world == older.last_world { merged.last_world = @last_world }
  for number in 1..=world_count {
    invariant every later: Int {
      later < number or merged.records.get(later) == newer.records.get(later)
    }

    invariant every done in 1..number {
      if @records.has(done) and newer.records.get(done) == older.records.get(done) {
        merged.records.get(done) == @records.get(done)
      }
    }

    ours = @records.get(number) else continue
    if ours == older.records.get(number) { continue }

    // Making a world takes time, so that's only done where both have played.
    if newer.records.has(number) and newer.records.get(number) != older.records.get(number) {
      merged.records[number] = @joined(older, newer, number, world_at(number))
    } else {
      merged.records[number] = ours
    }
  }

  merged
}

// The record of a world in which both tabs have played since `older`.
fn Progress.joined(
  self,
  older: Progress,
  newer: Progress,
  number: WorldNumber,
  world: World,
) -> Record {
  require newer.records.has(number)

  // If the other tab has changed the calendar or pins, its own stand, and otherwise this tab's do.
  claim if newer.position(number, world) != older.position(number, world) {
    result.holds(newer.position(number, world))
  } else {
    result.holds(@position(number, world))
  }

  // Either way, neither tab loses a finish to a worse one.
  claim if newer.best_calendar(number, world) is some(best) {
    finish(world, result.best_months) is some(now) and now.decree_count() <= best.decree_count()
  }

  claim if @best_calendar(number, world) is some(best) {
    finish(world, result.best_months) is some(now) and now.decree_count() <= best.decree_count()
  }

  var standing = newer.position(number, world)
  if standing == older.position(number, world) { standing = @position(number, world) }
  var record = newer.records[number]
  record.replace_position(number, world, standing)
  if @best_calendar(number, world) is some(best) { record.keep_finish(number, world, best.months) }
  record
}

spec fn Record.holds(self, position: Position) -> Bool {
  @months == position.calendar.months and @pins == position.pins.map(pin_on)
}
