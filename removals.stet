// The entries that have left one member's log, and the events that took them out.
//
// Crashes can bring a long log back any number of times. So a copy that is removed again and again
// has just one record, and the removals between its first and its last are found among the cuts.
// An install can bring a long log any number of times too, so brought copies are kept by the run.

import ./entry { Entry, digest }
import ./installs { Brought }
import ./log { Copies, Log }

// An appended copy of an entry, with the numbers of its append, and of the first and the last event
// to remove it. No other such copy left its offset between those two.
data Removed { entry: Frozen<Entry>, appended_at: Int, first_at: Int, last_at: Int }

// An event that removed appended copies at the offsets `from..to`.
data Cut { at: Int, from: Size, to: Size }

// An event that removed brought copies.
data Drop { at: Int, run: Brought }

pub type Removals {
  latest: List<Removed?> = [],  // By offset. Most offsets never have a second.
  // The rest, by offset and digest, oldest first.
  earlier: Map<(Int, u64), List<Removed>> = Map(),
  cuts: List<Cut> = [],
  drops: List<Drop> = [],
  drops_end: Size = 0,    // No drop reaches this offset.
  lows: List<Size> = [],  // The positions of the drops that start lower than every later one.
}

pub fn Removals.new() -> Removals { Removals {} }

// Notes that the event with this number removes all but the first `size` entries of the log.
pub fn Removals.add(edit self, log: Log, size: Size, number: Int) {
  if size >= log.memory.size { return }
  var from = size
  for run in log.installs.within(size, log.memory.size) {
    @add_cut(log.memory, Cut { at: number, from, to: run.from })
    @add_drop(Drop { at: number, run })
    from = run.to
  }

  @add_cut(log.memory, Cut { at: number, from, to: log.memory.size })
}

fn Removals.add_drop(edit self, take drop: Drop) {
  while @lows.last() is some(low) and @drops[low].run.from >= drop.run.from { _ = @lows.pop() }
  @lows.push(@drops.size)
  @drops_end = max(@drops_end, drop.run.to)
  @drops.push(drop)
}

fn Removals.add_cut(edit self, log: Copies, cut: Cut) {
  if cut.from == cut.to { return }
  @cuts.push(cut)
  @latest.grow_to(cut.to, none)
  for offset in cut.from..cut.to {
    stored = log.at(offset)
    if edit @latest[offset] is some(same) and same.appended_at == stored.appended_at {
      same.last_at = cut.at
      continue
    }

    removed = Removed {
      entry: stored.entry,
      appended_at: stored.appended_at,
      first_at: cut.at,
      last_at: cut.at,
    }

    previous = replace(edit @latest[offset], removed) else continue
    @earlier.get_or_insert((offset, digest(previous.entry.value)), []).push(previous)
  }
}

// The number of the latest event that removed anything from this index.
pub fn Removals.latest_at(self, index: Int) -> Int? { @evidence_at(index).last() }

// The origin of the copy that last left this index and then its removal, or nothing if none has.
pub fn Removals.evidence_at(self, index: Int) -> List<Int> {
  offset = index - 1
  own: List<Int> = if @latest.get(offset) is some(some(removed)) {
    [removed.appended_at, removed.last_at]
  } else {
    []
  }

  @or_later_drop(own, offset, _ => true)
}

// The same, of the last copy of one entry. With `before`, only the events before that one count.
pub fn Removals.evidence(
  self,
  index: Int,
  entry: Entry,
  before: Int = Int.max_value(),
) -> List<Int> {
  offset = index - 1
  @or_later_drop(
    @own_evidence(offset, entry, before),
    offset,
    drop => drop.at < before and drop.run.copies.at(offset).entry.value == entry,
  )
}

// The evidence for an appended copy's removal, unless a wanted drop at that offset came after it.
fn Removals.or_later_drop(
  self,
  take own: List<Int>,
  offset: Int,
  is_wanted: fn(Drop) -> Bool,
) -> List<Int> {
  if offset >= @drops_end { return own }

  // A member may drop its newest entries thousands of times, and be asked each time about an early
  // one.
  count = @lows.partition_point(low => @drops[low].run.from <= offset)
  last = @lows.get(count - 1) else return own
  for drop in reverse @drops[..last + 1] {
    if own.last() is some(removal) and removal > drop.at { break }
    if drop.run.from <= offset < drop.run.to and is_wanted(drop) {
      return [drop.run.copies.at(offset).appended_at, drop.run.at, drop.at]
    }
  }

  own
}

fn Removals.own_evidence(self, offset: Int, entry: Entry, before: Int) -> List<Int> {
  removed = @find(offset, entry, before) else return []
  if removed.last_at < before { return [removed.appended_at, removed.last_at] }

  cut = @cuts.last_where(cut => cut.at < before and cut.from <= offset < cut.to)
    else panic("the copy's first removal is such a cut")
  [removed.appended_at, cut.at]
}

fn Removals.find(self, offset: Int, entry: Entry, before: Int) -> read Removed? {
  some(some(latest)) = @latest.get(offset) else return none
  if latest.matches(entry, before) { return latest }
  (try @earlier.get((offset, digest(entry)))).last_where(removed => removed.matches(entry, before))
}

fn Removed.matches(self, entry: Entry, before: Int) -> Bool {
  @first_at < before and @entry.value == entry
}
