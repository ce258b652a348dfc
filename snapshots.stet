// The snapshots that have been taken, by anyone.
//
// Comparing a long log with each snapshot from its start would take too long. So the snapshots are
// sorted into lines, within which each is the start of any longer one, and a member remembers how
// far its log follows a line. A run with no conflicting commit has just one line.

import ./agreement { Agreement }
import ./entry { Commit }
import ./event { Event }
import ./log {
  Copies, Stored, common_size, goes_back, is_common_size, starts_alike, tracks_memberships,
  tracks_terms,
}

// A log starts with the first `size` entries of a line.
pub data Place { line: Size = 0, size: Size = 0 }

// How many entries the log is known to have in common with a line.
pub fn Place.along(self, line: Size) -> Size {
  if line == @line { @size } else { 0 }
}

// The start of a member's log, as it was when the event `taken_at` happened.
pub type Snapshot {
  pub readonly copies: Frozen<Copies>,
  pub readonly taken_at: Int,
  pub readonly line: Size,
  pub readonly agreement: Agreement,
} where copies.size >= 1
  claim tracks_memberships(@copies.items) and tracks_terms(@copies.items)

pub fn Snapshot.size(self) -> Size { @copies.size }

// The term of the last entry.
pub fn Snapshot.term(self) -> Int { @copies.at(@size() - 1).entry.term }

pub fn Snapshot.place(self) -> Place { Place { line: @line, size: @size() } }

// How many of the snapshot's entries a log starts with.
pub fn Snapshot.shared_with(self, log: Copies, place: Place) -> Size {
  proved require starts_alike(log.items, @copies.items, min(place.along(@line), @size()))

  claim is_common_size(log.items, @copies.items, result)

  common_size(log, @copies.value, min(place.along(@line), @size()))
}

// A snapshot, and how many of its entries a member's log starts with.
pub data Overlap { snapshot: Snapshot, size: Size } where size <= snapshot.copies.size

// The log has all of the snapshot's entries.
pub fn Overlap.is_whole(self) -> Bool { @size == @snapshot.size() }

pub type Snapshots {
  pub readonly by_name: Map<Text, Snapshot> = Map(),
  lines: List<Frozen<Copies>> = [],  // The longest snapshot of each.
}
  claim every _, snapshot in @by_name { @is_at(snapshot.place(), snapshot.copies.items) }

pub fn Snapshots.new() -> Snapshots { Snapshots {} }

pub fn Snapshots.get(self, name: Str) -> read Snapshot? { @by_name.get(name) }

// Adds a snapshot of these copies, from a log at this place, and returns the snapshot's own place.
pub fn Snapshots.add(
  edit self,
  name: Str,
  take copies: Frozen<Copies>,
  place: Place,
  take agreement: Agreement,
  taken_at: Int,
) -> Place {
  proved require tracks_memberships(copies.items) and tracks_terms(copies.items)
  proved require @is_at(Place { ..place, size: min(place.size, copies.size) }, copies.items)

  claim @get(name) is some(added)
    and identical(added.copies, old copies)
    and identical(added.agreement, old agreement)
    and result == added.place()
  claim every other: Text {
    other == name or identical(@get(other), (old self).get(other))
  }

  claim @extends(old self)

  // After a conflict, the members that go on together meet again on the newest line.
  line = if @fits(copies.value, place, place.line) {
    place.line
  } else if @lines.size > 0 and @fits(copies.value, place, @lines.size - 1) {
    @lines.size - 1
  } else {
    @lines.size
  }

  if line == @lines.size {
    @lines.push(copies)
  } else if copies.size > @lines[line].size {
    @lines[line] = copies
  }

  snapshot = Snapshot { copies, taken_at, line, agreement }
  @by_name[name] = snapshot
  snapshot.place()
}

// The copies are the start of the line, or carry it on.
fn Snapshots.fits(self, copies: Copies, place: Place, line: Size) -> Bool {
  proved require @is_at(Place { ..place, size: min(place.size, copies.size) }, copies.items)

  claim if result {
    line < @lines.size
      and starts_alike(copies.items, @lines[line].items, min(copies.size, @lines[line].size))
  }

  longest = @lines.get(line) else return false
  known = min(place.along(line), copies.size)
  common_size(copies, longest.value, known) == min(copies.size, longest.size)
}

pub spec fn Snapshot.agrees_with(self, committed: [Commit]) -> Bool {
  @size() <= committed.size and @agreement.describes(@copies.items, committed)
}

// Each snapshot's agreement is true of it, and each of its copies goes back to an append.
pub spec fn Snapshots.are_sound(self, past: [List<Stored>], committed: [Commit]) -> Bool {
  every _, snapshot in @by_name {
    snapshot.agrees_with(committed) and goes_back(snapshot.copies.items, past)
  }
}

// A later event, and the commits that it adds, leave that so.
pub proof fn Snapshots.outlast(
  self,
  past: [List<Stored>],
  committed: [Commit],
  next: List<Stored>,
  later: [Commit],
) {
  require committed.size <= later.size and identical(later[..committed.size], committed)
  require @are_sound(past, committed)

  claim @are_sound(past + [next], later)
}

// So does a taking.
pub proof fn Snapshots.admit(
  self,
  before: Snapshots,
  name: Text,
  log: [Stored],
  agreement: Agreement,
  past: [List<Stored>],
  committed: [Commit],
) {
  require before.are_sound(past, committed),
    goes_back(log, past),
    agreement.describes(log, committed)
  require every other: Text { other == name or identical(@get(other), before.get(other)) }
  require @get(name) is some(added)
    and added.size() <= min(log.size, committed.size)
    and identical(added.copies.items, log[..added.size()])
    and identical(added.agreement.agrees, agreement.agrees[..min(added.size(), agreement.size)])

  claim @are_sound(past, committed)
}

pub spec fn Snapshots.is_at(self, place: Place, log: [Stored]) -> Bool {
  place.size == 0
    or (place.line < @lines.size and starts_alike(log, @lines[place.line].items, place.size))
}

// No line has lost or changed an entry.
pub spec fn Snapshots.extends(self, before: Snapshots) -> Bool {
  before.lines.size <= @lines.size and every line, longest in before.lines {
    starts_alike(longest.items, @lines[line].items, longest.size)
  }
}

// A taking makes its name stand for the start of its member's log, and nothing else changes a name.
pub spec fn Snapshots.updates_name(
  self,
  before: Snapshots,
  name: Str,
  event: Event,
  log: [Stored],
) -> Bool {
  if event is :snapshot(_, taken, through) and taken == name {
    1 <= through <= log.size
      and @get(name) is some(snapshot)
      and identical(snapshot.copies.items, log[..through])
  } else {
    identical(@get(name), before.get(name))
  }
}

pub proof fn Snapshots.still_has_place(self, before: Snapshots, place: Place, log: [Stored]) {
  require @extends(before), before.is_at(place, log)

  claim @is_at(place, log)
}
