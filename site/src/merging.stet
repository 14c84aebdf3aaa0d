// Merges what a tab has played and couldn't save with what another tab has saved meanwhile.
part of progress

// What a tab has once it finds that `newer` has been saved in place of `older`. Until then it had
// `self`, which is `older` and whatever the tab has played and couldn't save.
pub fn Progress.caught_up(self, older: Progress, newer: Progress) -> Progress {
  // Where this tab has nothing unsaved, other tabs' work is kept just as it is.
  claim every number: Int {
    if @records.get(number) == older.records.get(number) {
      result.records.get(number) == newer.records.get(number)
    }
  }

  // Where no other tab has saved anything, so is this tab's.
  claim every number: WorldNumber {
    if @records.has(number) and newer.records.get(number) == older.records.get(number) {
      result.records.get(number) == @records.get(number)
    }
  }

  var merged = copy newer
  if newer.last_world == older.last_world { merged.last_world = @last_world }
  for number in 1..=world_count {
    invariant every later: Int {
      later < number or merged.records.get(later) == newer.records.get(later)
    }

    invariant every done in 1..number {
      if @records.has(done) and newer.records.get(done) == older.records.get(done) {
        merged.records.get(done) == @records.get(done)
      }
    }

    ours = @records.get(number) else continue
    if ours == older.records.get(number) { continue }

    // Making a world takes time, so that's only done where both have played.
    if merged.records.has(number) and merged.records.get(number) != older.records.get(number) {
      merged.join(number, world_at(number), older, self)
    } else {
      merged.records[number] = ours
    }
  }

  merged
}

// Adds what a tab has `played` since `older` to a world in which another tab has saved.
fn Progress.join(edit self, number: WorldNumber, world: World, older: Progress, played: Progress) {
  spec theirs = (old self).position(number, world)

  // If the other tab has changed the calendar or pins, its own stand, and otherwise this tab's do.
  claim if theirs != older.position(number, world) {
    @has_recorded(number, theirs)
  } else {
    @has_recorded(number, played.position(number, world))
  }

  // Either way, neither tab loses a finish to a worse one.
  claim if (old self).best_calendar(number, world) is some(best) {
    @best_calendar(number, world) is some(now) and now.decree_count() <= best.decree_count()
  }

  claim if played.best_calendar(number, world) is some(best) {
    @best_calendar(number, world) is some(now) and now.decree_count() <= best.decree_count()
  }

  claim every other: Int {
    other == number or @records.get(other) == (old @records).get(other)
  }

  var standing = @position(number, world)
  if standing == older.position(number, world) { standing = played.position(number, world) }
  if played.best_calendar(number, world) is some(best) {
    _ = @note(number, world, @position(number, world), Position(world.sky(), best))
  }

  _ = @note(number, world, @position(number, world), standing)
}
