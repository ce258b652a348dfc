// The snapshots that have been taken, by anyone.
//
// Comparing a long log with each snapshot from its start would take too long. So the snapshots are
// sorted into lines, within which each is the start of any longer one, and a member remembers how
// far its log follows a line. A run with no conflicting commit has just one line.

import ./log { Copies, common_size }

// A log starts with the first `size` entries of a line.
pub data Place { line: Size = 0, size: Size = 0 }

// How many entries the log is known to have in common with a line.
fn Place.along(self, line: Size) -> Size {
  if line == @line { @size } else { 0 }
}

// The start of a member's log, as it was when the event `taken_at` happened. Its first `agreed`
// entries are the committed ones.
pub data Snapshot { copies: Frozen<Copies>, taken_at: Int, line: Size, agreed: Size }
  where copies.size >= 1 and agreed <= copies.size

pub fn Snapshot.size(self) -> Size { @copies.size }

// The term of the last entry.
pub fn Snapshot.term(self) -> Int { @copies.at(@size() - 1).entry.term }

pub fn Snapshot.place(self) -> Place { Place { line: @line, size: @size() } }

// How many of the snapshot's entries a log starts with.
pub fn Snapshot.shared_with(self, log: Copies, place: Place) -> Size {
  common_size(log, @copies.value, min(place.along(@line), @size()))
}

// A snapshot, and how many of its entries a member's log starts with.
pub data Overlap { snapshot: Snapshot, size: Size } where size <= snapshot.copies.size

// The log has all of the snapshot's entries.
pub fn Overlap.is_whole(self) -> Bool { @size == @snapshot.size() }

pub type Snapshots {
  pub readonly by_name: Map<Text, Snapshot> = Map(),
  lines: List<Frozen<Copies>> = [],  // The longest snapshot of each.
}

pub fn Snapshots.new() -> Snapshots { Snapshots {} }

pub fn Snapshots.get(self, name: Str) -> read Snapshot? { @by_name.get(name) }

// Adds a snapshot of these copies, from a log at this place, and returns the snapshot's own place.
pub fn Snapshots.add(
  edit self,
  name: Str,
  take copies: Frozen<Copies>,
  place: Place,
  agreed: Size,
  taken_at: Int,
) -> Place {
  // After a conflict, the members that go on together meet again on the newest line.
  line = if @fits(copies.value, place, place.line) {
    place.line
  } else if @lines.size > 0 and @fits(copies.value, place, @lines.size - 1) {
    @lines.size - 1
  } else {
    @lines.size
  }

  if line == @lines.size {
    @lines.push(copies)
  } else if copies.size > @lines[line].size {
    @lines[line] = copies
  }

  snapshot = Snapshot { copies, taken_at, line, agreed }
  @by_name[name] = snapshot
  snapshot.place()
}

// The copies are the start of the line, or carry it on.
fn Snapshots.fits(self, copies: Copies, place: Place, line: Size) -> Bool {
  longest = @lines.get(line) else return false
  known = min(place.along(line), copies.size)
  common_size(copies, longest.value, known) == min(copies.size, longest.size)
}
