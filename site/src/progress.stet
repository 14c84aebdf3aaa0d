// The format of what's saved in the browser: for each world, the keeper's calendar and pins, best
// calendar and best result.
import json { Json }
import ./atlas { WorldNumber, custom_at, fewest_at, world_at, world_count }
import ./calendar { Calendar, Custom, Month }
import ./pins { Position }
import ./verdict { finishes, is_finished, keeps }
import ./world { Occasion, World }

part merging, results

// The feast is plain text, so that an unknown one doesn't make its world's entry unreadable. A pin
// mustn't be saved as a bare number, since salvage takes a bracket and a digit for a new entry.
pub data Pin is Json { feast: Text, year: Int }

fn pin_on(occasion: Occasion) -> Pin { Pin { feast: occasion.feast.name, year: occasion.year } }

// `best` is the fewest decrees with which the keeper has finished the world. Older saves have no
// `best_months`, so it may be a better result than the best calendar's.
pub data Record is Json {
  months: List<Month> = [],
  best: Int? = none,
  best_months: List<Month> = [],
  pins: List<Pin> = [],
}

pub data Progress { last_world: WorldNumber = 1, records: Map<Int, Record> = Map() }
Progress is Json { is_saved = true }

// A world with no saved months has a plain calendar. Months that don't fit their world are damage,
// which salvage.mended has already removed from any save that the page reads.
pub fn Progress.calendar(self, number: Int, custom: Custom) -> Calendar {
  claim result.custom == custom
  claim result.decree_count() == 0
    or (@records.get(number) is some(record) and result.months == record.months)

  record = @records.get(number) else return Calendar(custom)
  Calendar.with_months(custom, record.months) else Calendar(custom)
}

pub fn Progress.position(self, number: Int, world: World) -> Position {
  claim result.sky == world.sky() and result.calendar == @calendar(number, world.custom())

  // A saved pin counts exactly when it's on one of the world's festivals, and that one is kept.
  claim every occasion: Occasion {
    result.pins.has(occasion)
      == (world.occasions().has(occasion)
        and keeps(result.sky, result.calendar, occasion)
        and @records.get(number) is some(saved)
        and saved.pins.has(pin_on(occasion)))
  }

  var position = Position(world.sky(), @calendar(number, world.custom()))
  record = @records.get(number) else return position
  for occasion in world.occasions() {
    if record.pins.has(pin_on(occasion)) { _ = position.pin(occasion) }
  }

  position
}

spec fn Progress.has_recorded(self, number: Int, position: Position) -> Bool {
  @calendar(number, position.calendar.custom) == position.calendar
    and @records.get(number) is some(saved)
    and saved.pins == position.pins.map(pin_on)
}

// The same festivals come back pinned, going by their feast and year.
pub proof fn pins_come_back(progress: Progress, number: Int, world: World, recorded: Position) {
  require recorded.sky == world.sky() and recorded.calendar.custom == world.custom()
  require progress.has_recorded(number, recorded)
  claim if progress.position(number, world) returns back {
    (every pin in recorded.pins {
      if world.occasions().has(pin) { back.pins.has(pin) }
    })
      and every pin in back.pins {
        any made in recorded.pins { pin_on(made) == pin_on(pin) }
      }
  }
}
