// The entries that one member has ever committed where another was committed first.
//
// A member may commit thousands of them again after each restart, and those mustn't all be looked
// up. A copy only ever follows the entries that it was appended after, in any log or snapshot. So a
// member that has committed a copy has committed all that comes before it.

import ./agreement { Agreement }
import ./entry { Commit, Entry, digest, digests_agree }
import ./log { Copies, Stored, goes_back }

pub type Losers {
  entries: Map<(Int, u64), List<Frozen<Entry>>> = Map(),  // By offset and digest.
  copies: Set<Int> = Set(),  // The numbers of the appends that its copies of them go back to.
}

pub fn Losers.new() -> Losers { Losers {} }

pub fn Losers.has(self, offset: Int, entry: Entry) -> Bool {
  @entries.get((offset, digest(entry))) is some(alike) and alike.any(other => other.value == entry)
}

// The member is known to have committed each of a log's conflicts from the offset `start` until the
// one returned.
pub fn Losers.end_of_repeats(
  self,
  log: Copies,
  agreement: Agreement,
  start: Size,
  end: Size,
) -> Size {
  require end <= log.size

  claim result <= end and (result <= start or @has_copy(log.items[result - 1]))

  var size = agreement.skip_agreed_back(end)
  while size > start and not @copies.has(log.at(size - 1).appended_at) {
    size = agreement.skip_agreed_back(size - 1)
  }

  size
}

// Notes the conflicts in the first `end` entries of a log, which the member has committed.
pub fn Losers.add(edit self, log: Copies, agreement: Agreement, end: Size) {
  require end <= min(log.size, agreement.size)

  claim @adds(old self, log.items, agreement.agrees, end)

  var size = agreement.skip_agreed_back(end)
  while size > 0 and not @copies.has(log.at(size - 1).appended_at) {
    invariant size <= end and (size == 0 or not agreement.agrees[size - 1])
    invariant @has_added(old self, log.items, agreement.agrees, size, end)

    @push(size - 1, log.at(size - 1))
    size = agreement.skip_agreed_back(size - 1)
  }
}

fn Losers.push(edit self, offset: Int, stored: Stored) {
  claim every at: Int, entry: Entry {
    @has(at, entry) == ((old self).has(at, entry) or (at == offset and stored.entry.value == entry))
  }

  claim every number: Int {
    @copies.has(number) == ((old @copies).has(number) or number == stored.appended_at)
  }

  prove every entry: Entry {
    stored.entry.value != entry or digest(stored.entry.value) == digest(entry)
  } by {
    digests_agree(stored.entry.value, entry)
  }

  @copies.add(stored.appended_at)
  edit alike = @entries.get_or_insert((offset, digest(stored.entry.value)), [])
  if not alike.any(other => other.value == stored.entry.value) { alike.push(stored.entry) }
}

pub spec fn Losers.has_copy(self, stored: Stored) -> Bool { @copies.has(stored.appended_at) }

// The conflicts at the offsets `from..end` have been added, and nothing else has.
spec fn Losers.has_added(
  self,
  before: Losers,
  log: [Stored],
  agrees: [Bool],
  from: Int,
  end: Int,
) -> Bool {
  0 <= from <= end <= min(log.size, agrees.size)
    and (every offset: Int, entry: Entry {
      @has(offset, entry)
        == (before.has(offset, entry)
          or (from <= offset < end and not agrees[offset] and log[offset].entry.value == entry))
    })
    and every number: Int {
      not @copies.has(number)
        or before.copies.has(number)
        or any i in from..end { log[i].appended_at == number }
    }
}

// That goes back as far as the log's start, or a copy that is known.
pub spec fn Losers.adds(self, before: Losers, log: [Stored], agrees: [Bool], end: Int) -> Bool {
  any from in 0..=end {
    @has_added(before, log, agrees, from, end) and (from == 0 or @has_copy(log[from - 1]))
  }
}

// Each of the log's first `size` entries is either the committed one or here.
pub spec fn Losers.covers(self, log: [Stored], size: Int, committed: [Commit]) -> Bool {
  size <= min(log.size, committed.size) and every i in 0..size {
    log[i].entry.value == committed[i].entry.value or @has(i, log[i].entry.value)
  }
}

// That is so of each copy here, and of all that it was appended after.
pub spec fn Losers.tracks(self, past: [List<Stored>], committed: [Commit]) -> Bool {
  opaque

  every number: Int {
    if @copies.has(number) {
      1 <= number <= past.size and @covers(past[number - 1], past[number - 1].size, committed)
    }
  }
}

// So it's so of all that comes before such a copy in this log.
pub spec fn Losers.knows(self, log: [Stored], committed: [Commit]) -> Bool {
  every i in 0..log.size {
    if @has_copy(log[i]) { @covers(log, i + 1, committed) }
  }
}

pub proof fn Losers.copies_decide(self, log: [Stored], past: [List<Stored>], committed: [Commit]) {
  require @tracks(past, committed), goes_back(log, past)

  claim @knows(log, committed)

  @treats_equals_alike()
}

// The losers are those of before, and the conflicts in the log's first `size` entries.
pub spec fn Losers.gains_conflicts(
  self,
  before: Losers,
  log: [Stored],
  size: Int,
  committed: [Commit],
) -> Bool {
  size <= min(log.size, committed.size) and every offset: Int, entry: Entry {
    @has(offset, entry)
      == (before.has(offset, entry)
        or (0 <= offset < size
          and log[offset].entry.value == entry
          and committed[offset].entry.value != entry))
  }
}

// So `add` misses nothing by stopping at a copy that it knows.
pub proof fn Losers.adds_all(
  self,
  before: Losers,
  log: [Stored],
  agreement: Agreement,
  end: Int,
  past: [List<Stored>],
  committed: [Commit],
) {
  require @adds(before, log, agreement.agrees, end), agreement.describes(log, committed)
  require before.tracks(past, committed), goes_back(log, past)

  claim @gains_conflicts(before, log, end, committed) and @covers(log, end, committed)
  claim @tracks(past, committed)

  before.copies_decide(log, past, committed)
  @treats_equals_alike()
  prove @covers(log, end, committed)
}

// Equal memberships may list their voters in different orders.
pub proof fn Losers.treats_equals_alike(self) {
  claim every offset: Int, one: Entry, other: Entry {
    if one == other and @has(offset, one) { @has(offset, other) }
  } by {
    digests_agree(one, other)
  }
}
