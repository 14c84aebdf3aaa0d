// Reads a save, and keeps all that it can of a damaged one.
import json
import ./atlas { WorldNumber, custom_at }
import ./calendar { Calendar }
import ./progress { Progress, Record }

// A repeated name or a deep nest is the fault of the entry that it's in, and not of the whole text.
const lenient = json.Options { allow_duplicates: true, keep_deeper_raw: true }

pub fn is_damaged(text: Str) -> Bool { json.try_decode<Progress>(text) is none }

// Returns none for text that isn't JSON.
pub fn read_save(text: Str) -> Progress? {
  // A sound save is read just as it was written.
  claim if json.try_decode<Progress>(text) is some(whole) { result == whole }

  if json.try_decode<Progress>(text) is some(whole) { return whole }
  save = json.parse_with(text, lenient) catch _ { return none }
  entries = (save.at("records").as_list() else json.no_items).map(entry => entry.json())
  Progress {
    last_world: json.try_decode<WorldNumber>(save.at("last_world").json()) else 1,
    records: gather(entries.filter_map(entry => json.try_decode<(Int, Record)>(entry))),
  }
}

// Damage to an entry's number can make it a second one for some world. The first is then kept,
// unless only the other has a calendar that fits.
fn gather(entries: [(Int, Record)]) -> Map<Int, Record> {
  // No world that has an entry goes without, and none gets anything but an entry of its own.
  claim every entry in entries { result.has(entry.0) }
  claim every number, record in result { entries.has((number, record)) }

  var records = Map<Int, Record>()
  for (number, record) in entries {
    if records.get(number) is some(first) and (fits(first, number) or not fits(record, number)) {
      continue
    }

    records[number] = record
  }

  records
}

fn fits(record: Record, number: Int) -> Bool {
  world = WorldNumber.of(number) else return false
  Calendar.with_months(custom_at(world), record.months) is not none
}
