// What's saved in the browser: for each world, the keeper's calendar, best calendar and best
// result.
import json { Json }
import ./atlas { WorldNumber }
import ./calendar { Calendar, Custom, Month }
import ./verdict { finishes, is_finished }
import ./world { World }

// `best` is the fewest decrees with which the keeper has finished the world. Older saves have no
// `best_months`, so it may be a better result than the best calendar's.
pub data Record is Json {
  months: List<Month> = [],
  best: Int? = none,
  best_months: List<Month> = [],
}

pub data Progress is Json { last_world: WorldNumber = 1, records: Map<Int, Record> = Map() }

// Saved months that don't fit the world's custom are ignored.
pub fn Progress.calendar(self, number: Int, custom: Custom) -> Calendar {
  claim result.custom == custom
  claim result.decree_count() == 0
    or (@records.get(number) is some(record) and result.months == record.months)

  record = @records.get(number) else return Calendar(custom)
  Calendar.with_months(custom, record.months) else Calendar(custom)
}

pub fn Progress.best(self, number: Int) -> Int? {
  claim result == (if @records.has(number) { @records[number].best } else { none })

  record = try @records.get(number)
  record.best
}

// The calendar with these months, if it fits the world and finishes it.
fn finish(world: World, months: [Month]) -> Calendar? {
  calendar = try Calendar.with_months(world.custom(), months)
  if is_finished(world, calendar) { calendar } else { none }
}

// The present calendar counts too, since in an older save it's the only one.
fn Record.best_calendar(self, world: World) -> Calendar? {
  kept = finish(world, @best_months) else return finish(world, @months)
  present = finish(world, @months) else return kept
  if present.decree_count() < kept.decree_count() { present } else { kept }
}

pub fn Progress.best_calendar(self, number: Int, world: World) -> Calendar? {
  // Whatever was saved, a best calendar is one of its world's, and finishes it.
  claim if result is some(best) { best.custom == world.custom() and finishes(world, best) }

  record = try @records.get(number)
  record.best_calendar(world)
}

// Writes down what the present calendar has earned, so that it outlasts the next move.
fn Record.keep_finish(edit self, world: World) {
  calendar = @best_calendar(world) else return
  @best_months = calendar.months
  decrees = calendar.decree_count()
  @best = min(decrees, @best else decrees)
}

// Records the calendar that the keeper has made from `seen`. Returns false if `seen` is stale.
pub fn Progress.note(
  edit self,
  number: Int,
  world: World,
  seen: Calendar,
  calendar: Calendar,
) -> Bool {
  require calendar.custom == world.custom()

  spec is_finish = finishes(world, calendar)

  // A calendar that the keeper hasn't seen is never replaced, and nothing else stops a move.
  claim result == ((old self).calendar(number, seen.custom) == seen)
  claim result or identical(self, old self)

  // Playing on never loses a result or makes it worse, and only a finished calendar earns one.
  claim every other: Int {
    if (old self).best(other) is some(before) { @best(other) is some(now) and now <= before }
  }

  claim every other: Int {
    (is_finish and other == number) or @best(other) == (old self).best(other)
  }

  // A finished calendar earns just its own count, unless an earlier result was better.
  claim if result and is_finish {
    (earned, before) = (calendar.decree_count(), (old self).best(number))
    @best(number) == (if before is some(better) and better < earned { better } else { earned })
  }

  // The best calendar is never lost, and gives way only to one that finishes in fewer decrees.
  claim if (old self).best_calendar(number, world) is some(before) {
    @best_calendar(number, world) is some(now)
      and (now == before or now.decree_count() < before.decree_count())
  }

  // A finish becomes the best calendar unless an earlier one was as good, and nothing else does.
  claim if result {
    before = (old self).best_calendar(number, world)
    is_beaten = if before is some(kept) { calendar.decree_count() < kept.decree_count() }
    @best_calendar(number, world) == (if is_finish and is_beaten { some(calendar) } else { before })
  }

  // The calendar comes back as it was recorded, and nothing else that's saved is touched.
  claim if result { @calendar(number, calendar.custom) == calendar }
  claim every other: Int {
    other == number or @records.get(other) == (old @records).get(other)
  }

  claim @last_world == old @last_world

  if @calendar(number, seen.custom) != seen { return false }
  edit record = @records.get_or_insert(number, Record {})
  record.keep_finish(world)
  record.months = calendar.months
  record.keep_finish(world)
  true
}
