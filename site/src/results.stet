// What the keeper has earned in each world, and how a move adds to it. A result is the count of
// decrees in a finish, and the best calendar is the first finish with the fewest.
part of progress

// The calendar with these months, if it fits the world and finishes it.
fn finish(world: World, months: [Month]) -> Calendar? {
  calendar = try Calendar.with_months(world.custom(), months)
  if is_finished(world, calendar) { calendar } else { none }
}

// Of those that finish the world, the one with fewer decrees, and the earlier in a tie.
fn better_finish(world: World, earlier: [Month], later: [Month]) -> Calendar? {
  kept = finish(world, earlier) else return finish(world, later)
  rival = finish(world, later) else return kept
  if rival.decree_count() < kept.decree_count() { rival } else { kept }
}

// The present calendar counts too, since in an older save it's the only one.
fn Record.best_calendar(self, world: World) -> Calendar? {
  better_finish(world, @best_months, @months)
}

pub fn Progress.best_calendar(self, number: Int, world: World) -> Calendar? {
  // Whatever was saved, a best calendar is one of its world's, and finishes it.
  claim if result is some(best) { best.custom == world.custom() and finishes(world, best) }

  // A saved calendar that finishes its world counts as a finish.
  claim if @records.get(number) is some(saved) {
    if Calendar.with_months(world.custom(), saved.months) is some(present)
        and finishes(world, present) {
      result is some(best) and best.decree_count() <= present.decree_count()
    }
  }

  // So does the one that's written down as the best.
  claim if @records.get(number) is some(saved) and finish(world, saved.best_months) is some(kept) {
    result is some(best) and best.decree_count() <= kept.decree_count()
  }

  record = try @records.get(number)
  record.best_calendar(world)
}

// A result that no keeper could have earned counts as none.
fn believed(decrees: Int?, number: WorldNumber) -> Int? {
  if decrees is some(count) and count >= fewest_at(number) { count } else { none }
}

// The better of the result that the record states and the one that this finish shows.
fn Record.result_with(self, number: WorldNumber, finished: Calendar?) -> Int? {
  stated = believed(@best, number)
  calendar = finished else return stated
  shown = believed(calendar.decree_count(), number) else return stated
  min(shown, stated else shown)
}

fn Record.best_result(self, number: WorldNumber, world: World) -> Int? {
  @result_with(number, @best_calendar(world))
}

// Whether these months would be a better result than the stated one, if they finished the world.
fn Record.is_rivaled_by(self, months: [Month], number: WorldNumber) -> Bool {
  calendar = Calendar.with_months(custom_at(number), months) else return false
  decrees = believed(calendar.decree_count(), number) else return false
  decrees < (believed(@best, number) else return true)
}

spec fn Progress.result_in(self, number: WorldNumber, world: World) -> Int? {
  record = try @records.get(number)
  record.best_result(number, world)
}

// The fewest decrees with which the keeper has finished the world.
pub fn Progress.best_result(self, number: WorldNumber) -> Int? {
  claim if world_at(number) returns world {
    if @result_in(number, world) returns expected { result == expected }
  }

  // Whatever was saved, no result is below the world's fewest decrees.
  claim if result is some(decrees) { decrees >= fewest_at(number) }

  // Seals that could have been earned stay, with or without a calendar to show for them.
  claim if @records.get(number) is some(saved) and saved.best is some(stated) {
    stated < fewest_at(number) or (result is some(decrees) and decrees <= stated)
  }

  // The list of worlds asks about all sixty, so a world is only made if it could change the answer.
  record = try @records.get(number)
  if record.is_rivaled_by(record.months, number)
      or record.is_rivaled_by(record.best_months, number) {
    record.best_result(number, world_at(number))
  } else {
    believed(record.best, number)
  }
}

// If these months finish the world, `best_months` does so in no more decrees.
spec fn Record.has_kept(self, world: World, months: [Month]) -> Bool {
  if finish(world, months) is some(calendar) {
    finish(world, @best_months) is some(kept) and kept.decree_count() <= calendar.decree_count()
  }
}

// Writes down what a calendar with these months has earned, if it finishes the world.
fn Record.keep_finish(edit self, number: WorldNumber, world: World, months: [Month]) {
  claim @months == old @months and @pins == old @pins
  claim @has_kept(world, months) and @has_kept(world, old @best_months)

  finished = better_finish(world, @best_months, months)
  @best = @result_with(number, finished)
  if finished is some(calendar) { @best_months = calendar.months }
}

fn Record.replace_position(edit self, number: WorldNumber, world: World, next: Position) {
  claim @has_kept(world, old @months) and @has_kept(world, old @best_months)

  outgoing = replace(edit @months, next.calendar.months)
  @pins = next.pins.map(pin_on)

  // In an older save, the calendar that goes may be the only sign of a finish.
  @keep_finish(number, world, outgoing)
}

// True of each world and its fewest decrees, which atlas.tests holds to the astronomer's search.
spec fn takes_at_least(world: World, decrees: Int) -> Bool {
  every calendar: Calendar {
    if calendar.custom == world.custom() and finishes(world, calendar) {
      calendar.decree_count() >= decrees
    }
  }
}

// Records the position that the keeper has made from `seen`. Returns false if `seen` is stale.
pub fn Progress.note(
  edit self,
  number: WorldNumber,
  world: World,
  seen: Position,
  next: Position,
) -> Bool {
  require next.sky == world.sky() and next.calendar.custom == world.custom()

  spec calendar = next.calendar
  spec is_finish = finishes(world, calendar)
  spec earlier_result = (old self).result_in(number, world)

  // A calendar or pins that the keeper hasn't seen are never replaced, and nothing else stops a
  // move.
  claim result == ((old self).position(number, world) == seen)
  claim result or identical(self, old self)

  // Playing on never loses a result or makes it worse, and only a finished calendar earns one.
  claim if earlier_result is some(before) {
    @result_in(number, world) is some(now) and now <= before
  }

  claim is_finish or @result_in(number, world) == earlier_result

  // A finished calendar earns just its own count, unless an earlier result was better.
  claim if result and is_finish and takes_at_least(world, fewest_at(number)) {
    earned = calendar.decree_count()
    @result_in(number, world)
      == (if earlier_result is some(better) and better < earned { better } else { earned })
  }

  // The best calendar is never lost, and gives way only to one that finishes in fewer decrees.
  claim if (old self).best_calendar(number, world) is some(before) {
    @best_calendar(number, world) is some(now)
      and (now == before or now.decree_count() < before.decree_count())
  }

  // A finish becomes the best calendar unless an earlier one was as good, and nothing else does.
  claim if result {
    before = (old self).best_calendar(number, world)
    is_beaten = if before is some(kept) { calendar.decree_count() < kept.decree_count() }
    @best_calendar(number, world) == (if is_finish and is_beaten { some(calendar) } else { before })
  }

  // The position is recorded as it is, and nothing else that's saved is touched.
  claim if result { @has_recorded(number, next) }
  claim every other: Int {
    other == number or @records.get(other) == (old @records).get(other)
  }

  claim @last_world == old @last_world

  if @position(number, world) != seen { return false }
  edit record = @records.get_or_insert(number, Record {})
  record.replace_position(number, world, next)
  record.keep_finish(number, world, next.calendar.months)
  true
}
