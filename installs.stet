// Which of a log's entries were brought by an install.
//
// A brought copy is shared with its snapshot, so the copy itself can't say.

import ./log { Copies }

// The install with the number `at` brought these copies at the offsets `from..to`.
pub data Brought { copies: Frozen<Copies>, from: Size, to: Size, at: Int } where from < to

pub type Installs { runs: List<Brought> = [] }
  claim is_ordered(@runs)

pub fn Installs.new() -> Installs { Installs {} }

// The number of the install that brought the entry at an offset, if one did.
pub fn Installs.at(self, offset: Int) -> Int? {
  run = try @runs.get(@count_before(offset))
  if run.from <= offset { run.at } else { none }
}

// The first offset in `from..to` whose entry was brought, or else `to`.
pub fn Installs.first_in(self, from: Size, to: Size) -> Size {
  require from <= to

  claim from <= result <= to and (result == to or @covers(result))
  claim every offset in from..result { not @covers(offset) }

  run = @runs.get(@count_before(from)) else return to
  min(max(run.from, from), to)
}

// The append that a copy in this log goes back to, and then its install, if it was brought.
pub fn Installs.origin(self, log: Copies, offset: Int) -> List<Int> {
  appended_at = log.at(offset).appended_at
  if @at(offset) is some(install) { [appended_at, install] } else { [appended_at] }
}

// What was brought at the offsets `from..to`.
pub fn Installs.within(self, from: Size, to: Size) -> List<Brought> {
  claim is_ordered(result) and every run in result { from <= run.from and run.to <= to }
  claim every offset: Int {
    is_covered(result, offset) == (from <= offset < to and @covers(offset))
  }

  var runs = List<Brought>()
  for run in @runs[@count_before(from)..] {
    if max(run.from, from) >= to { break }
    runs.push(Brought { ..run, from: max(run.from, from), to: min(run.to, to) })
  }

  runs
}

pub fn Installs.push(edit self, take run: Brought) {
  proved require every offset: Int { offset < run.from or not @covers(offset) }

  claim every offset: Int {
    @covers(offset) == ((old self).covers(offset) or (old run).from <= offset < (old run).to)
  }

  prove every earlier in @runs { @covers(earlier.to - 1) }
  @runs.push(run)
}

pub fn Installs.truncate(edit self, size: Size) {
  claim every offset: Int {
    @covers(offset) == (offset < size and (old self).covers(offset))
  }

  claim every run in @runs { run.to <= size }

  while @runs.last() is some(run) and run.from >= size { _ = @runs.pop() }
  if edit @runs.last() is some(run) { run.to = min(run.to, size) }
}

// Replaces everything from the offset `from` on with what the other log has at `from..to`.
pub fn Installs.splice(edit self, other: Installs, from: Size, to: Size) {
  claim every offset: Int {
    @covers(offset)
      == if offset < from {
        (old self).covers(offset)
      } else {
        offset < to and other.covers(offset)
      }
  }

  @truncate(from)
  @runs.append(other.within(from, to))
}

// How many runs end before an offset.
fn Installs.count_before(self, offset: Int) -> Size {
  claim result <= @runs.size and every i, run in @runs { (i < result) == (run.to <= offset) }

  @runs.partition_point(run => run.to <= offset)
}

// The entry at this offset was brought.
pub spec fn Installs.covers(self, offset: Int) -> Bool { is_covered(@runs, offset) }

spec fn is_covered(runs: [Brought], offset: Int) -> Bool {
  any run in runs { run.from <= offset < run.to }
}

spec fn is_ordered(runs: [Brought]) -> Bool {
  every later in 0..runs.size {
    every i in 0..later { runs[i].to <= runs[later].from }
  }
}
