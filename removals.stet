// The entries that have left one member's log, and the events that took them out.

import fnv
import ./entry { Entry }
import ./log { Stored }

// A copy of an entry, with the numbers of the events that stored it and that removed it.
data Removal { entry: Frozen<Entry>, appended_at: Int, at: Int }

pub type Removals {
  latest: List<Removal?> = [],                      // By offset. Most offsets never have a second.
  earlier: Map<(Int, u64), List<Removal>> = Map(),  // The rest, by offset and digest, oldest first.
}

pub fn Removals.new() -> Removals { Removals {} }

// Notes that the event with this number removes all but the first `size` entries of the log.
//
// Crashes can bring one copy back any number of times. So its removal replaces the one before,
// unless that came before the member's latest election, and may yet be needed to explain it.
pub fn Removals.add(edit self, log: [Stored], size: Size, number: Int, elected_at: Int) {
  for offset in size..log.size {
    stored = log[offset]
    @latest.grow_to(offset + 1, none)
    removal = Removal { entry: stored.entry, appended_at: stored.appended_at, at: number }
    previous = replace(edit @latest[offset], removal) else continue
    if previous.appended_at != stored.appended_at or previous.at < elected_at {
      @earlier.get_or_insert((offset, digest(previous.entry.value)), []).push(previous)
    }
  }
}

// The number of the latest event that removed anything from this index.
pub fn Removals.latest_at(self, index: Int) -> Int? { (try @latest.get(index - 1))?.at }

// The latest removal of an entry and the append of that copy, or nothing if there was none.
// `before` may be the number of one of the member's elections, to leave out what came after it.
pub fn Removals.evidence(self, index: Int, entry: Entry, before: Int? = none) -> List<Int> {
  some(some(latest)) = @latest.get(index - 1) else return []
  if latest.is_of(entry, before) { return [latest.appended_at, latest.at] }

  earlier = @earlier.get((index - 1, digest(entry))) else return []
  found = earlier.last_where(removal => removal.is_of(entry, before)) else return []
  [found.appended_at, found.at]
}

fn Removal.is_of(self, entry: Entry, before: Int?) -> Bool {
  (before is not some(limit) or @at < limit) and @entry.value == entry
}

// An entry can't be a key, so this stands for it. Different entries may share a digest.
fn digest(entry: Entry) -> u64 {
  term = fnv.hash_64(u64(entry.term).le_bytes())
  if entry.content is :command(command) { fnv.hash_64(command.bytes, earlier: term) } else { term }
}
