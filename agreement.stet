// Where a log has the committed entries, and where it conflicts with them.
//
// A member may commit or lose a long log thousands of times. This lets a rule go straight to the
// entries that matter, whether or not there has been a conflict before them.

import ./entry { Commit }
import ./log { Stored }
import ./shared_list { SharedList }

// A search through a log's conflicts costs far more than reading an entry. So in case they're
// dense, a rule reads this many entries between searches.
pub const batch_size = 256

// The first `size` entries of a log have been compared. They agree until the first turn, conflict
// from there until the second, and so on.
pub type Agreement {
  turns: SharedList<Size> = SharedList.new(),
  pub readonly size: Size = 0,
  pub readonly agrees: ProofOnly<List<Bool>> = proof_only([]),  // By offset, for claims.
}
  claim @size == @agrees.size and are_turns(@turns.items, @agrees)

pub fn Agreement.new() -> Agreement { Agreement {} }

// Notes whether the next entry is the committed one.
pub fn Agreement.push(edit self, agrees: Bool) {
  claim identical(@agrees, old @agrees + [agrees])

  if agrees != (@turns.size % 2 == 0) { @turns.push(@size) }
  @size += 1
  @agrees = proof_only(@agrees + [agrees])
}

// Keeps what is known of at most the first `size` entries.
pub fn Agreement.truncate(edit self, size: Size) {
  claim identical(@agrees, (old @agrees)[..min(size, old @size)])

  if size >= @size { return }
  @turns.truncate(@turns_through(size - 1))
  @size = size
  @agrees = proof_only(@agrees[..size])
}

pub fn Agreement.prefix(self, size: Size) -> Agreement {
  claim identical(result.agrees, @agrees[..min(size, @size)])

  var prefix = copy self
  prefix.truncate(size)
  prefix
}

pub fn Agreement.has_conflict(self) -> Bool {
  claim result or every agrees in @agrees { agrees }

  @turns.size > 0
}

// The first offset from this one on whose entry isn't known to be the committed one.
pub fn Agreement.skip_agreed(self, from: Size) -> Size {
  claim result >= from and every offset in from..result { offset < @size and @agrees[offset] }

  @skip(from, agrees: true)
}

// The first offset from this one on whose entry isn't known to conflict.
pub fn Agreement.skip_conflicts(self, from: Size) -> Size {
  claim result >= from and every offset in from..result { offset < @size and not @agrees[offset] }

  @skip(from, agrees: false)
}

// The lowest offset from which the entries before `end` are all known to be the committed ones.
pub fn Agreement.skip_agreed_back(self, end: Size) -> Size {
  claim result <= end and every offset in result..end { offset < @size and @agrees[offset] }
  claim result == 0 or result > @size or not @agrees[result - 1]

  if end > @size { return end }
  count = @turns_through(end - 1)
  if count % 2 == 0 { @turns.get(count - 1) else 0 } else { end }
}

fn Agreement.skip(self, from: Size, agrees: Bool) -> Size {
  if from >= @size { return from }
  count = @turns_through(from)
  if agrees == (count % 2 == 0) { @turns.get(count) else @size } else { from }
}

// How many turns are at an offset or before it.
fn Agreement.turns_through(self, offset: Int) -> Size {
  @turns.size.partition_point(number => @turns.at(number) <= offset)
}

// All that is noted is true of this log.
pub spec fn Agreement.describes(self, log: [Stored], committed: [Commit]) -> Bool {
  @size <= min(log.size, committed.size) and every i in 0..@size {
    @agrees[i] == (log[i].entry.value == committed[i].entry.value)
  }
}

spec fn are_turns(turns: [Size], agrees: [Bool]) -> Bool {
  opaque

  (every later, turn in turns {
    turn < agrees.size and every i in 0..later { turns[i] < turn }
  })
    and every count in 0..=turns.size {
      every offset in 0..agrees.size {
        if (count == 0 or turns[count - 1] <= offset)
            and (count == turns.size or offset < turns[count]) {
          agrees[offset] == (count % 2 == 0)
        }
      }
    }
}
