// The entries that have left one member's log, and the events that took them out.
//
// Crashes can bring a long log back any number of times. So an appended copy that is removed again
// and again has just one record, and the removals between its first and its last are found among
// the ranges. An install can bring a long log any number of times too, so brought copies are only
// kept by the range.

import ./entry { Entry, digest }
import ./installs { Brought }
import ./log { Copies, Log }

// The event `at` removed a copy, which goes back to this append, and to this install if it was
// brought.
data Removal { at: Int, appended_at: Int, installed_at: Int? = none }

// An appended copy of an entry, with the numbers of its append, and of the first and the last event
// to remove it. No other such copy left its offset between those two.
data RemovedCopy { entry: Frozen<Entry>, appended_at: Int, first_at: Int, last_at: Int }

// The event `at` removed appended copies at the offsets `from..to`.
data AppendedRange { at: Int, from: Size, to: Size }

// The event `at` removed these brought copies.
data BroughtRange { at: Int, run: Brought }

pub type Removals {
  latest: List<RemovedCopy?> = [],  // By offset. Most offsets never have a second.
  // The rest, by offset and digest, oldest first.
  earlier: Map<(Int, u64), List<RemovedCopy>> = Map(),
  appended: List<AppendedRange> = [],
  brought: List<BroughtRange> = [],
  brought_end: Size = 0,  // No brought range reaches this offset.
  // The positions of the brought ranges that start lower than every later one.
  lowest_starts: List<Size> = [],
}

pub fn Removals.new() -> Removals { Removals {} }

// Notes that the event with this number removes all but the first `size` entries of the log.
pub fn Removals.add(edit self, log: Log, size: Size, number: Int) {
  if size >= log.memory.size { return }
  var from = size
  for run in log.installs.within(size, log.memory.size) {
    @add_appended(log.memory, AppendedRange { at: number, from, to: run.from })
    @add_brought(BroughtRange { at: number, run })
    from = run.to
  }

  @add_appended(log.memory, AppendedRange { at: number, from, to: log.memory.size })
}

fn Removals.add_brought(edit self, take range: BroughtRange) {
  while @lowest_starts.last() is some(position) and @brought[position].run.from >= range.run.from {
    _ = @lowest_starts.pop()
  }

  @lowest_starts.push(@brought.size)
  @brought_end = max(@brought_end, range.run.to)
  @brought.push(range)
}

fn Removals.add_appended(edit self, log: Copies, range: AppendedRange) {
  if range.from == range.to { return }
  @appended.push(range)
  @latest.grow_to(range.to, none)
  for offset in range.from..range.to {
    stored = log.at(offset)
    if edit @latest[offset] is some(same) and same.appended_at == stored.appended_at {
      same.last_at = range.at
      continue
    }

    removed = RemovedCopy {
      entry: stored.entry,
      appended_at: stored.appended_at,
      first_at: range.at,
      last_at: range.at,
    }

    previous = replace(edit @latest[offset], removed) else continue
    @earlier.get_or_insert((offset, digest(previous.entry.value)), []).push(previous)
  }
}

// The number of the latest event that removed anything from this index.
pub fn Removals.latest_at(self, index: Int) -> Int? { @latest_removal(index - 1)?.at }

// The origin of the copy that last left this index and then its removal, or nothing if none has.
pub fn Removals.evidence_at(self, index: Int) -> List<Int> { cite(@latest_removal(index - 1)) }

// The same, of the last copy of one entry. With `before`, only the events before that one count.
pub fn Removals.evidence(
  self,
  index: Int,
  entry: Entry,
  before: Int = Int.max_value(),
) -> List<Int> {
  offset = index - 1
  removal = @or_later_brought(
    @appended_removal(offset, entry, before),
    offset,
    range => range.at < before and range.run.copies.at(offset).entry.value == entry,
  )
  cite(removal)
}

fn cite(removal: Removal?) -> List<Int> {
  match removal {
    none => []
    some(Removal { at, appended_at, installed_at: none }) => [appended_at, at]
    some(Removal { at, appended_at, installed_at: some(install) }) => [appended_at, install, at]
  }
}

fn Removals.latest_removal(self, offset: Int) -> Removal? {
  appended: Removal? = if @latest.get(offset) is some(some(removed)) {
    Removal { at: removed.last_at, appended_at: removed.appended_at }
  } else {
    none
  }

  @or_later_brought(appended, offset, _ => true)
}

// An appended copy's removal, unless a wanted range took a brought copy from that offset later.
fn Removals.or_later_brought(
  self,
  appended: Removal?,
  offset: Int,
  is_wanted: fn(BroughtRange) -> Bool,
) -> Removal? {
  if offset >= @brought_end { return appended }

  // A member may lose its newest entries thousands of times, and be asked each time about an early
  // one.
  count = @lowest_starts.partition_point(position => @brought[position].run.from <= offset)
  last = @lowest_starts.get(count - 1) else return appended
  for range in reverse @brought[..last + 1] {
    if appended is some(removal) and removal.at > range.at { break }
    if range.run.from <= offset < range.run.to and is_wanted(range) {
      appended_at = range.run.copies.at(offset).appended_at
      return Removal { at: range.at, appended_at, installed_at: range.run.at }
    }
  }

  appended
}

// The latest removal of an appended copy of this entry, before the event `before`.
fn Removals.appended_removal(self, offset: Int, entry: Entry, before: Int) -> Removal? {
  removed = try @find(offset, entry, before)
  appended_at = removed.appended_at
  if removed.last_at < before { return Removal { at: removed.last_at, appended_at } }

  range = @appended.last_where(range => range.at < before and range.from <= offset < range.to)
    else panic("the copy's first removal is such a range")
  Removal { at: range.at, appended_at }
}

fn Removals.find(self, offset: Int, entry: Entry, before: Int) -> read RemovedCopy? {
  some(some(latest)) = @latest.get(offset) else return none
  if latest.matches(entry, before) { return latest }
  (try @earlier.get((offset, digest(entry)))).last_where(removed => removed.matches(entry, before))
}

fn RemovedCopy.matches(self, entry: Entry, before: Int) -> Bool {
  @first_at < before and @entry.value == entry
}
