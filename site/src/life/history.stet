// The last two minutes of a fish's life, for a viewer who follows it.
import ../rules/grades { Grade }

pub const entry_count = 60
pub const steps_per_entry = 2 * 60

pub data Entry { water: Grade, tolerance: Grade }

// The oldest entry is first.
pub type History { pub readonly entries: List<Entry> }

// A fish has always lived in the water that it was born to.
pub fn History.new(tolerance: Grade) -> History {
  History { entries: List.filled(entry_count, Entry { water: tolerance, tolerance }) }
}

pub fn History.record(edit self, entry: Entry) {
  _ = @entries.remove(0)
  @entries.push(entry)
}

test "a history keeps its length, with the newest entry last" {
  var history = History(0)
  history.record(Entry { water: 5, tolerance: 0 })
  history.record(Entry { water: 4, tolerance: 1 })
  expect history.entries.size == 60
  expect history.entries[57..].map(entry => entry.water) == [0, 5, 4]
}
