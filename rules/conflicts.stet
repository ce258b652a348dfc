// The rule that only one entry is ever committed at an index.

import ../agreement { Agreement }
import ../cluster { Cluster }
import ../entry { Entry }
import ../fault { Finding, Violation }
import ../log { Copies, Stored, starts_alike }
import ../losers { Losers }
import ../snapshots { Overlap }

// Finds the indexes where this commit differs from the first one there.
pub fn in_commit(cluster: Cluster, member: Str, through: Int) -> List<Finding> {
  claim finds_conflicts(result, cluster, member, cluster.replica(member).log.memory.items, through)
  claim repeats_one_at_most(result, cluster, member)
  claim result.is_empty() == agrees(cluster, member, through)

  replica = cluster.replica(member)
  log = replica.log.memory
  end = min(through, min(log.size, cluster.committed.size))
  start = replica.agreement.skip_agreed(replica.commit_index)
  if start >= end { return [] }

  repeated = replica.losers.repeated(log, replica.agreement, start, end)
  proof replica.losers.copies_decide(log.items, cluster.past, cluster.committed)
  disputed(cluster, replica.losers, log, replica.agreement, start, end, repeated)
    .map(offset => conflict(cluster, log, offset, replica.entry_evidence(offset + 1)))
}

// The same for an install. It can't be unsupported, since the taking has committed as far.
pub fn in_install(cluster: Cluster, member: Str, overlap: Overlap) -> List<Finding> {
  proved require any name: Text { identical(cluster.snapshots.get(name), overlap.snapshot) }
  proved require starts_alike(
    cluster.replica(member).log.memory.items,
    overlap.snapshot.copies.items,
    overlap.size,
  )

  claim finds_conflicts(
    result,
    cluster,
    member,
    overlap.snapshot.copies.items,
    overlap.snapshot.size(),
  )
  claim repeats_one_at_most(result, cluster, member)
  claim result.is_empty() == install_agrees(cluster, member, overlap)

  replica = cluster.replica(member)
  copies = overlap.snapshot.copies.value
  kept = overlap.size
  start = min(replica.commit_index, kept)
  agreement = overlap.snapshot.agreement

  // The member will have the snapshot's copies only after those of its own that it keeps.
  var repeated = replica.losers.repeated(copies, agreement, kept, copies.size)
  if repeated <= kept {
    repeated = replica.losers.repeated(replica.log.memory, agreement, start, kept)
  }

  proof replica.losers.copies_decide(copies.items, cluster.past, cluster.committed)
  proof replica.losers.copies_decide(replica.log.memory.items, cluster.past, cluster.committed)
  proof replica.losers.treats_equals_alike()
  prove replica.losers.covers(copies.items, start, cluster.committed)
  disputed(cluster, replica.losers, copies, agreement, start, copies.size, repeated).map(offset => {
    holding: List<Int> = if offset < kept {
      replica.entry_evidence(offset + 1)
    } else {
      [copies.at(offset).appended_at]
    }

    conflict(cluster, copies, offset, holding)
  })
}

// The offsets in `start..end` where a log differs from the first commits. Of those where the member
// has committed the same entry before, it returns only the first, since the rest are old news.
// That is known to be so of all before `repeated`.
fn disputed(
  cluster: Cluster,
  losers: Losers,
  log: Copies,
  agreement: Agreement,
  start: Size,
  end: Size,
  repeated: Size,
) -> List<Size> {
  require end <= min(log.size, cluster.committed.size)
  proved require agreement.describes(log.items, cluster.committed)
  proved require repeated <= start or losers.covers(log.items, repeated, cluster.committed)

  claim result.is_empty() == every i in start..end { is_same(cluster, log, i) }
  claim every i in start..end {
    is_same(cluster, log, i) or losers.has(i, log.items[i].entry.value) or result.has(i)
  }

  claim (every offset in result { offset < end })
    and has_one_repeat_at_most(result, losers, log.items)

  var offsets = List<Size>(), offset = agreement.skip_agreed(start), has_repeat = false
  while offset < end {
    invariant offset >= start
      and every listed in offsets { start <= listed < end and not is_same(cluster, log, listed) }
    invariant if offsets.is_empty() {
      not has_repeat and every i in start..min(offset, end) { is_same(cluster, log, i) }
    }

    // The skip below passes over no entry that the member is committing for the first time.
    invariant every i in start..min(offset, end) {
      is_same(cluster, log, i) or losers.has(i, log.items[i].entry.value) or offsets.has(i)
    }

    invariant has_repeat
      or every listed in offsets { not losers.has(listed, log.items[listed].entry.value) }

    entry = log.at(offset).entry
    if entry.value != cluster.committed[offset].entry.value {
      is_repeated = losers.has(offset, entry.value)
      if not (is_repeated and has_repeat) { offsets.push(offset) }
      if is_repeated { has_repeat = true }
    }

    offset = agreement.skip_agreed(if has_repeat { max(offset + 1, repeated) } else { offset + 1 })
  }

  offsets
}

fn conflict(cluster: Cluster, log: Copies, offset: Size, holding: [Int]) -> Finding {
  first = cluster.committed[offset]
  Finding {
    violation: :conflicting_commit(offset + 1, first.entry.value, log.at(offset).entry.value),
    earlier: [first.appended_at, first.at] + holding,
  }
}

// Each of a log's entries through an index is the first committed there, or is one that the member
// has committed before, or else has a finding.
pub spec fn finds_conflicts(
  findings: [Finding],
  cluster: Cluster,
  member: Str,
  log: [Stored],
  through: Int,
) -> Bool {
  opaque

  every i in 0..min(through, min(log.size, cluster.committed.size)) {
    log[i].entry.value == cluster.committed[i].entry.value
      or cluster.replica(member).losers.has(i, log[i].entry.value)
      or any finding in findings { names_loser(finding.violation, i + 1, log[i].entry.value) }
  }
}

// No two of the findings are conflicts that the member has committed before.
pub spec fn repeats_one_at_most(findings: [Finding], cluster: Cluster, member: Str) -> Bool {
  every later, finding in findings {
    if is_repeat(finding.violation, cluster, member) {
      every i in 0..later { not is_repeat(findings[i].violation, cluster, member) }
    }
  }
}

spec fn has_one_repeat_at_most(offsets: [Size], losers: Losers, log: [Stored]) -> Bool {
  (every offset in offsets { offset < log.size }) and every later, offset in offsets {
    if losers.has(offset, log[offset].entry.value) {
      every i in 0..later { not losers.has(offsets[i], log[offsets[i]].entry.value) }
    }
  }
}

pub spec fn is_repeat(violation: Violation, cluster: Cluster, member: Str) -> Bool {
  violation is :conflicting_commit(index, _, entry)
    and index >= 1
    and cluster.replica(member).losers.has(index - 1, entry)
}

pub spec fn names_loser(violation: Violation, index: Int, entry: Entry) -> Bool {
  violation is :conflicting_commit(at, _, second) and at == index and second == entry
}

spec fn is_same(cluster: Cluster, log: Copies, offset: Int) -> Bool {
  log.items[offset].entry.value == cluster.committed[offset].entry.value
}

// Each index that the member newly commits has no other committed entry.
pub spec fn agrees(cluster: Cluster, member: Str, through: Int) -> Bool {
  replica = cluster.replica(member)
  every i in replica.commit_index..min(
    through,
    min(replica.log.memory.size, cluster.committed.size),
  ) {
    is_same(cluster, replica.log.memory, i)
  }
}

// The same of an install, which newly commits all that it brings.
pub spec fn install_agrees(cluster: Cluster, member: Str, overlap: Overlap) -> Bool {
  start = min(cluster.replica(member).commit_index, overlap.size)
  every i in start..min(overlap.snapshot.size(), cluster.committed.size) {
    is_same(cluster, overlap.snapshot.copies.value, i)
  }
}
