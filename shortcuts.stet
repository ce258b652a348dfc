// What is already known about the start of one member's log, so that no rule has to read it again.
//
// These are only for speed. Knowing too little is slow, but knowing too much is wrong. So each
// field is cut back in `trim` when the log loses entries, and a wipe forgets them all.

import ./agreement { Agreement }
import ./entry { Commit }
import ./log { Copies, Log }
import ./snapshots { Place }

pub type Shortcuts {
  // How the log compares with the committed entries, as of the member's latest event.
  pub readonly agreement: Agreement = Agreement.new(),
  // The same of the disk, as of a truncation that a crash may undo. Only a write cuts this back.
  disk_agreement: Agreement = Agreement.new(),
  // This many entries at the start of the log are as at the latest win.
  pub readonly unchanged: Size = 0,
  pub readonly place: Place = Place {},  // How far the log is known to follow a line of snapshots.
}

pub fn Shortcuts.new() -> Shortcuts { Shortcuts {} }

// Compares the log with the committed entries, from where that last stopped.
pub fn Shortcuts.compare(edit self, log: Copies, committed: [Commit]) {
  proved require @agreement.describes(log.items, committed)

  claim @has_only_compared(old self)
  claim @agreement.describes(log.items, committed)
    and @agreement.size == min(log.size, committed.size)

  for offset in @agreement.size..min(log.size, committed.size) {
    @agreement.push(log.at(offset).entry.value == committed[offset].entry.value)
  }
}

// The log has been found to follow a line this far.
pub fn Shortcuts.reach(edit self, place: Place) {
  if place.size >= @place.size { @place = place }
}

// The log starts with entries that have been compared already, in a snapshot or on the disk.
pub fn Shortcuts.adopt(edit self, known: Agreement) {
  if known.size > @agreement.size { @agreement = known }
}

// The member has won with a log of this size.
pub fn Shortcuts.win(edit self, size: Size) { @unchanged = size }

// The log, whose first `saved` entries are on the disk, is about to keep only its first `size`.
pub fn Shortcuts.truncate(edit self, size: Size, saved: Size) {
  // A crash may bring back saved entries that this removes, and they needn't be compared again.
  if max(size, @disk_agreement.size) < min(@agreement.size, saved) {
    @disk_agreement = @agreement.prefix(saved)
  }

  @trim(size)
}

// The disk is about to be written, after its first `saved` entries.
pub fn Shortcuts.write(edit self, saved: Size) { @disk_agreement.truncate(saved) }

// The log is about to keep its first `saved` entries, and take the rest from the disk.
pub fn Shortcuts.crash(edit self, saved: Size) {
  @trim(saved)
  @adopt(@disk_agreement)
}

// Forgets what is known of the log after its first `size` entries.
fn Shortcuts.trim(edit self, size: Size) {
  @agreement.truncate(size)
  @unchanged = min(@unchanged, size)
  @place.size = min(@place.size, size)
}

pub spec fn Shortcuts.agrees_with(self, log: Log, committed: [Commit]) -> Bool {
  @agreement.describes(log.memory.items, committed)
    and @disk_agreement.describes(log.disk.items, committed)
}

pub spec fn Shortcuts.has_only_compared(self, before: Shortcuts) -> Bool {
  identical(self, Shortcuts { ..before, agreement: @agreement })
}

pub spec fn Shortcuts.has_only_moved(self, before: Shortcuts) -> Bool {
  identical(self, Shortcuts { ..before, place: @place })
}
