// The conflicting entries that one member has ever committed.
//
// A member may commit thousands of them again after each restart, and those mustn't all be looked
// up. A copy only ever follows the entries that it was appended after, in any log or snapshot. So a
// member that has committed a copy has committed all that comes before it.

import ./agreement { Agreement }
import ./entry { Entry, digest }
import ./log { Copies }

pub type Losers {
  entries: Map<(Int, u64), List<Frozen<Entry>>> = Map(),  // By offset and digest.
  copies: Set<Int> = Set(),  // The numbers of the appends that its copies of them go back to.
}

pub fn Losers.new() -> Losers { Losers {} }

pub fn Losers.has(self, offset: Int, entry: Entry) -> Bool {
  @entries.get((offset, digest(entry))) is some(alike) and alike.any(other => other.value == entry)
}

// The member is known to have committed each of a log's conflicts from the offset `start` until the
// one returned.
pub fn Losers.repeated(self, log: Copies, agreement: Agreement, start: Size, end: Size) -> Size {
  require end <= log.size

  var size = agreement.skip_agreed_back(end)
  while size > start and not @copies.has(log.at(size - 1).appended_at) {
    size = agreement.skip_agreed_back(size - 1)
  }

  size
}

// Notes the conflicts in the first `end` entries of a log, which the member has committed.
pub fn Losers.add(edit self, log: Copies, agreement: Agreement, end: Size) {
  require end <= log.size

  var size = agreement.skip_agreed_back(end)
  while size > 0 and @copies.add(log.at(size - 1).appended_at) {
    entry = log.at(size - 1).entry
    edit alike = @entries.get_or_insert((size - 1, digest(entry.value)), [])
    if not alike.any(other => other.value == entry.value) { alike.push(entry) }
    size = agreement.skip_agreed_back(size - 1)
  }
}
