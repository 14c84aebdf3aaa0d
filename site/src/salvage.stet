// Reads a save, and keeps all that it can of a damaged one.
import json
import ./atlas { WorldNumber, custom_at, world_count }
import ./calendar { Calendar }
import ./progress { Progress, Record }

// A repeated name or a deep nest is the fault of the entry that it's in, and not of the whole text.
const lenient = json.Options { allow_duplicates: true, keep_deeper_raw: true }

// The texts of a save's parts, each of which is read alone.
data Parts { last_world: Text, entries: List<Text> }

// Whether the text holds anything that the page wouldn't have written. A missing part isn't damage.
pub fn is_damaged(text: Str) -> Bool {
  whole = json.decode_strict<Progress>(text) catch _ { return true }
  mended(whole) != whole
}

// Returns none for text that isn't a save at all.
pub fn read_save(text: Str) -> Progress? {
  // A save that decodes is read just as it was written, but for what no world can use.
  claim if json.try_decode<Progress>(text) is some(whole) { result == mended(whole) }

  mended(try (json.try_decode<Progress>(text) else salvage(text)))
}

// Leaves out each entry that's no world's, and each present calendar that doesn't fit its world.
// Otherwise they'd be saved again, and the next save would be damaged too.
fn mended(progress: Progress) -> Progress {
  // Every world keeps the rest of its entry.
  claim result.last_world == progress.last_world
  claim every number, record in progress.records {
    if 1 <= number <= world_count {
      result.records.get(number)
        == (if fits(record, number) { record } else { Record { ..record, months: [] } })
    }
  }

  var records = Map<Int, Record>()
  for number, record in progress.records {
    if WorldNumber.of(number) is none { continue }
    records[number] = if fits(record, number) { record } else { Record { ..record, months: [] } }
  }

  Progress { ..progress, records }
}

fn salvage(text: Str) -> Progress? {
  parts = try (parts_of_json(text) else parts_of_broken_json(text))
  Progress {
    last_world: json.try_decode<WorldNumber>(parts.last_world) else 1,
    records: gather(parts.entries.filter_map(entry => json.try_decode<(Int, Record)>(entry))),
  }
}

fn parts_of_json(text: Str) -> Parts? {
  save = json.parse_with(text, lenient) catch _ { return none }
  entries = save.at("records").as_list() else json.no_items
  Parts { last_world: save.at("last_world").json(), entries: entries.map(entry => entry.json()) }
}

// One stray character spoils the whole text as JSON, so this goes by how the page writes a save.
fn parts_of_broken_json(text: Str) -> Parts? {
  (head, some(rest)) = text.cut_text(`"records":[`) else return none
  entries = split_entries(try rest.strip_suffix("]}"))
  Parts { last_world: head.cut(',').0.strip_prefix(`{"last_world":`) else "", entries }
}

// Only an entry opens with a bracket and a digit. The count of brackets starts afresh there, so a
// broken entry can't swallow the next.
fn split_entries(text: Str) -> List<Text> {
  var entries = List<Text>(), start: Int? = none, depth = 0
  for at, byte in text.bytes {
    if byte == '[' and text.bytes.get(at + 1) is some('0'..='9') { (start, depth) = (at, 0) }
    if byte == '[' { depth += 1 }
    if byte == ']' { depth -= 1 }
    if depth == 0 and start.take() is some(from) { entries.push(text[from..=at]) }
  }

  entries
}

// Damage to an entry's number can make it a second one for some world. The first is then kept,
// unless only the other has a calendar that fits.
fn gather(entries: [(Int, Record)]) -> Map<Int, Record> {
  // No world that has an entry goes without, and none gets anything but an entry of its own.
  claim every entry in entries { result.has(entry.0) }
  claim every number, record in result { entries.has((number, record)) }

  var records = Map<Int, Record>()
  for (number, record) in entries {
    if records.get(number) is some(first) and (fits(first, number) or not fits(record, number)) {
      continue
    }

    records[number] = record
  }

  records
}

fn fits(record: Record, number: Int) -> Bool {
  world = WorldNumber.of(number) else return false
  Calendar.with_months(custom_at(world), record.months) is not none
}
