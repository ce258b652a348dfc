// Which of a log's entries were brought by an install.
//
// A brought copy is shared with its snapshot, so the copy itself can't say.

import ./log { Copies }

// The install with the number `at` brought these copies at the offsets `from..to`.
pub data Brought { copies: Frozen<Copies>, from: Size, to: Size, at: Int } where from < to

// In the order of their offsets.
pub type Installs { runs: List<Brought> = [] }

pub fn Installs.new() -> Installs { Installs {} }

// The number of the install that brought the entry at an offset, if one did.
pub fn Installs.at(self, offset: Int) -> Int? {
  run = try @runs.get(@count_before(offset))
  if run.from <= offset { run.at } else { none }
}

// The first offset in `from..to` whose entry was brought, or else `to`.
pub fn Installs.first_in(self, from: Size, to: Size) -> Size {
  run = @runs.get(@count_before(from)) else return to
  min(max(run.from, from), to)
}

// The append that a copy in this log goes back to, and then its install, if it was brought.
pub fn Installs.origin(self, log: Copies, offset: Int) -> List<Int> {
  appended_at = log.at(offset).appended_at
  if @at(offset) is some(install) { [appended_at, install] } else { [appended_at] }
}

// What was brought at the offsets `from..to`.
pub fn Installs.within(self, from: Size, to: Size) -> List<Brought> {
  var runs = List<Brought>()
  for run in @runs[@count_before(from)..] {
    if max(run.from, from) >= to { break }
    runs.push(Brought { ..run, from: max(run.from, from), to: min(run.to, to) })
  }

  runs
}

pub fn Installs.push(edit self, take run: Brought) { @runs.push(run) }

pub fn Installs.truncate(edit self, size: Size) {
  while @runs.last() is some(run) and run.from >= size { _ = @runs.pop() }
  if edit @runs.last() is some(run) { run.to = min(run.to, size) }
}

// Replaces everything from the offset `from` on with what the other log has at `from..to`.
pub fn Installs.splice(edit self, other: Installs, from: Size, to: Size) {
  @truncate(from)
  @runs.append(other.within(from, to))
}

// How many runs end before an offset.
fn Installs.count_before(self, offset: Int) -> Size {
  @runs.partition_point(run => run.to <= offset)
}
