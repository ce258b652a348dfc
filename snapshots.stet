// The snapshots that have been taken, by anyone.

import ./log { Copies }

// The start of a member's log, as it was when the event `taken_at` happened.
pub data Snapshot { copies: Frozen<Copies>, taken_at: Int } where copies.size >= 1

pub fn Snapshot.size(self) -> Size { @copies.size }

// The term of the last entry.
pub fn Snapshot.term(self) -> Int { @copies.at(@size() - 1).entry.term }

// A snapshot, and how many of its entries a member's log starts with.
pub data Overlap { snapshot: Snapshot, size: Size } where size <= snapshot.copies.size

// The log has all of the snapshot's entries.
pub fn Overlap.is_whole(self) -> Bool { @size == @snapshot.size() }

pub type Snapshots { pub readonly by_name: Map<Text, Snapshot> = Map() }

pub fn Snapshots.new() -> Snapshots { Snapshots {} }

pub fn Snapshots.get(self, name: Str) -> read Snapshot? { @by_name.get(name) }

pub fn Snapshots.add(edit self, name: Str, log: Copies, through: Size, taken_at: Int) {
  @by_name[name] = Snapshot { copies: Frozen.of(log.prefix(through)), taken_at }
}
