// The entries that have left one member's log, and the events that took them out.
//
// Crashes can bring a long log back any number of times. So a copy that is removed again and again
// has just one record, and the removals between its first and its last are found among the cuts.

import fnv
import ./entry { Entry }
import ./log { Copies }

// A copy of an entry, with the numbers of the event that stored it, and of the first and the last
// to remove it. No other copy left its offset between those two.
data Removed { entry: Frozen<Entry>, appended_at: Int, first_at: Int, last_at: Int }

// An event that removed the entries at the offsets `from..to`.
data Cut { at: Int, from: Size, to: Size }

pub type Removals {
  latest: List<Removed?> = [],  // By offset. Most offsets never have a second.
  // The rest, by offset and digest, oldest first.
  earlier: Map<(Int, u64), List<Removed>> = Map(),
  cuts: List<Cut> = [],
}

pub fn Removals.new() -> Removals { Removals {} }

// Notes that the event with this number removes all but the first `size` entries of the log.
pub fn Removals.add(edit self, log: Copies, size: Size, number: Int) {
  if size >= log.size { return }
  @cuts.push(Cut { at: number, from: size, to: log.size })
  @latest.grow_to(log.size, none)
  for offset in size..log.size {
    stored = log.at(offset)
    if edit @latest[offset] is some(same) and same.appended_at == stored.appended_at {
      same.last_at = number
      continue
    }

    removed = Removed {
      entry: stored.entry,
      appended_at: stored.appended_at,
      first_at: number,
      last_at: number,
    }

    previous = replace(edit @latest[offset], removed) else continue
    @earlier.get_or_insert((offset, digest(previous.entry.value)), []).push(previous)
  }
}

// The number of the latest event that removed anything from this index.
pub fn Removals.latest_at(self, index: Int) -> Int? { (try @latest.get(index - 1))?.last_at }

// The latest removal of anything from this index and the append of that copy, or nothing if there
// was none.
pub fn Removals.evidence_at(self, index: Int) -> List<Int> {
  some(some(removed)) = @latest.get(index - 1) else return []
  [removed.appended_at, removed.last_at]
}

// The latest removal of an entry and the append of that copy, or nothing if there was none. With
// `before`, only the events before that one count.
pub fn Removals.evidence(
  self,
  index: Int,
  entry: Entry,
  before: Int = Int.max_value(),
) -> List<Int> {
  offset = index - 1
  removed = @find(offset, entry, before) else return []
  if removed.last_at < before { return [removed.appended_at, removed.last_at] }

  cut = @cuts.last_where(cut => cut.at < before and cut.from <= offset < cut.to)
    else panic("the copy's first removal is such a cut")
  [removed.appended_at, cut.at]
}

fn Removals.find(self, offset: Int, entry: Entry, before: Int) -> read Removed? {
  some(some(latest)) = @latest.get(offset) else return none
  if latest.matches(entry, before) { return latest }
  (try @earlier.get((offset, digest(entry)))).last_where(removed => removed.matches(entry, before))
}

fn Removed.matches(self, entry: Entry, before: Int) -> Bool {
  @first_at < before and @entry.value == entry
}

// An entry can't be a key, so this stands for it. Different entries may share a digest.
fn digest(entry: Entry) -> u64 {
  term = fnv.hash_64(u64(entry.term).le_bytes())
  if entry.content is :command(command) { fnv.hash_64(command.bytes, earlier: term) } else { term }
}
