// What's saved in the browser: the keeper's calendar for each world, and their best result there.
import json { Json }
import ./atlas { WorldNumber }
import ./calendar { Calendar, Custom, Month }

// `best` is the fewest decrees with which the keeper has finished the world.
pub data Record is Json { months: List<Month> = [], best: Int? = none }

pub data Progress is Json { last_world: WorldNumber = 1, records: Map<Int, Record> = Map() }

// Saved months that don't fit the world's custom are ignored.
pub fn Progress.calendar(self, number: Int, custom: Custom) -> Calendar {
  claim result.custom == custom
  claim result.decree_count() == 0
    or (@records.get(number) is some(record) and result.months == record.months)

  record = @records.get(number) else return Calendar(custom)
  Calendar.with_months(custom, record.months) else Calendar(custom)
}

pub fn Progress.best(self, number: Int) -> Int? {
  claim result == (if @records.has(number) { @records[number].best } else { none })

  record = try @records.get(number)
  record.best
}

// Records the calendar that the keeper has made from `seen`. Returns false if `seen` is stale.
pub fn Progress.note(
  edit self,
  number: Int,
  seen: Calendar,
  calendar: Calendar,
  is_finished: Bool,
) -> Bool {
  // A calendar that the keeper hasn't seen is never replaced, and nothing else stops a move.
  claim result == ((old self).calendar(number, seen.custom) == seen)
  claim result or identical(self, old self)

  // Playing on never loses a result or makes it worse, and only a finished calendar earns one.
  claim every world: Int {
    if (old self).best(world) is some(before) { @best(world) is some(now) and now <= before }
  }

  claim every world: Int {
    (is_finished and world == number) or @best(world) == (old self).best(world)
  }

  // A finished calendar earns just its own count, unless an earlier result was better.
  claim if result and is_finished {
    (earned, before) = (calendar.decree_count(), (old self).best(number))
    @best(number) == (if before is some(better) and better < earned { better } else { earned })
  }

  // The calendar comes back as it was recorded, and nothing else that's saved is touched.
  claim if result { @calendar(number, calendar.custom) == calendar }
  claim every world: Int {
    world == number or @records.get(world) == (old @records).get(world)
  }

  claim @last_world == old @last_world

  if @calendar(number, seen.custom) != seen { return false }
  edit record = @records.get_or_insert(number, Record {})
  record.months = calendar.months
  if is_finished {
    decrees = calendar.decree_count()
    record.best = min(decrees, record.best else decrees)
  }

  true
}
