// The rule that only one entry is ever committed at an index.

import ../agreement { Agreement }
import ../cluster { Cluster }
import ../entry { Entry }
import ../fault { Finding, Violation }
import ../log { Copies, Stored, goes_back, starts_alike }
import ../losers { Losers }
import ../replica { Replica }
import ../snapshots { Overlap }

// The first `end` entries of a log or a snapshot, which an event commits. The member keeps its own
// copies of the first `kept`, and an install brings the rest.
data Span { log: read Copies, agreement: read Agreement, kept: Size, end: Size }

// Finds the indexes where this commit differs from the first one there.
pub fn in_commit(cluster: Cluster, member: Str, through: Int) -> List<Finding> {
  claim finds_conflicts(result, cluster, member, cluster.replica(member).log.memory.items, through)
  claim repeats_one_at_most(result, cluster, member)
  claim result.is_empty() == agrees(cluster, member, through)

  replica = cluster.replica(member)
  log = replica.log.memory
  end = min(through, min(log.size, cluster.committed.size))

  // Nearly every commit stops here.
  if replica.shortcuts.agreement.skip_agreed(replica.commit_index) >= end { return [] }
  in_span(cluster, member, replica, Span {
    log,
    agreement: replica.shortcuts.agreement,
    kept: end,
    end,
  })
}

// The same for an install. It can't be unsupported, since the taking has committed as far.
pub fn in_install(cluster: Cluster, member: Str, overlap: Overlap) -> List<Finding> {
  proved require any name: Text { identical(cluster.snapshots.get(name), overlap.snapshot) }
  proved require starts_alike(
    cluster.replica(member).log.memory.items,
    overlap.snapshot.copies.items,
    overlap.size,
  )

  claim finds_conflicts(
    result,
    cluster,
    member,
    overlap.snapshot.copies.items,
    overlap.snapshot.size(),
  )
  claim repeats_one_at_most(result, cluster, member)
  claim result.is_empty() == install_agrees(cluster, member, overlap)

  log = overlap.snapshot.copies.value
  agreement = overlap.snapshot.agreement
  span = Span { log, agreement, kept: overlap.size, end: log.size }
  in_span(cluster, member, cluster.replica(member), span)
}

fn in_span(cluster: Cluster, member: Str, replica: Replica, span: Span) -> List<Finding> {
  spec first = min(replica.commit_index, span.kept)

  proved require identical(replica, cluster.replica(member))
  proved require span.kept <= span.end <= min(span.log.size, cluster.committed.size)
  proved require starts_alike(replica.log.memory.items, span.log.items, span.kept)
  proved require span.agreement.describes(span.log.items, cluster.committed)
  proved require goes_back(span.log.items, cluster.past)

  claim finds_conflicts(result, cluster, member, span.log.items, span.end)
  claim repeats_one_at_most(result, cluster, member)
  claim result.is_empty() == every i in first..span.end { is_same(cluster, span.log, i) }

  start = min(replica.commit_index, span.kept)
  proof replica.trail.losers.copies_decide(span.log.items, cluster.past, cluster.committed)
  proof replica.trail.losers.copies_decide(
    replica.log.memory.items, cluster.past, cluster.committed,
  )
  proof replica.trail.losers.treats_equals_alike()
  prove replica.trail.losers.covers(span.log.items, start, cluster.committed)
  disputed(cluster, replica, span, start).map(offset => conflict(cluster, replica, span, offset))
}

// The offsets from `start` on where the span differs from the first commits. Of those where the
// member has committed the same entry before, only the first is returned. The rest are old news.
fn disputed(cluster: Cluster, replica: Replica, span: Span, start: Size) -> List<Size> {
  spec log = span.log.items
  spec losers = replica.trail.losers

  require span.end <= min(span.log.size, cluster.committed.size)
  proved require span.agreement.describes(log, cluster.committed)
  proved require starts_alike(replica.log.memory.items, log, span.kept)
  proved require losers.knows(log, cluster.committed)
  proved require losers.knows(replica.log.memory.items, cluster.committed)

  claim result.is_empty() == every i in start..span.end { is_same(cluster, span.log, i) }
  claim every i in start..span.end {
    is_same(cluster, span.log, i) or losers.has(i, log[i].entry.value) or result.has(i)
  }

  claim (every offset in result { offset < span.end })
    and has_one_repeat_at_most(result, losers, log)

  repeats_end = end_of_repeats(replica, span, start)
  proof losers.treats_equals_alike()
  prove repeats_end <= start or losers.covers(log, repeats_end, cluster.committed)

  var offsets = List<Size>(), offset = span.agreement.skip_agreed(start), has_repeat = false
  while offset < span.end {
    invariant offset >= start and every listed in offsets {
      start <= listed < span.end and not is_same(cluster, span.log, listed)
    }

    invariant if offsets.is_empty() {
      not has_repeat and every i in start..min(offset, span.end) { is_same(cluster, span.log, i) }
    }

    // The skip below passes over no entry that the member is committing for the first time.
    invariant every i in start..min(offset, span.end) {
      is_same(cluster, span.log, i) or losers.has(i, log[i].entry.value) or offsets.has(i)
    }

    invariant has_repeat
      or every listed in offsets { not losers.has(listed, log[listed].entry.value) }

    entry = span.log.at(offset).entry
    if entry.value != cluster.committed[offset].entry.value {
      is_repeated = replica.trail.losers.has(offset, entry.value)
      if not (is_repeated and has_repeat) { offsets.push(offset) }
      if is_repeated { has_repeat = true }
    }

    next = if has_repeat { max(offset + 1, repeats_end) } else { offset + 1 }
    offset = span.agreement.skip_agreed(next)
  }

  offsets
}

// The member is known to have committed each of the span's conflicts from the offset `start` until
// the one returned. It knows the entries that it keeps by its own copies, and not by a snapshot's.
fn end_of_repeats(replica: Replica, span: Span, start: Size) -> Size {
  if span.kept < span.end {
    end = replica.trail.losers.end_of_repeats(span.log, span.agreement, span.kept, span.end)
    if end > span.kept { return end }
  }

  replica.trail.losers.end_of_repeats(replica.log.memory, span.agreement, start, span.kept)
}

fn conflict(cluster: Cluster, replica: Replica, span: Span, offset: Size) -> Finding {
  first = cluster.committed[offset]
  stored = span.log.at(offset)
  holding: List<Int> = if offset < span.kept {
    replica.entry_evidence(offset + 1)
  } else {
    [stored.appended_at]
  }

  Finding {
    violation: :conflicting_commit(offset + 1, first.entry.value, stored.entry.value),
    earlier: [first.appended_at, first.at] + holding,
  }
}

// Each of a log's entries through an index is the first committed there, or is one that the member
// has committed before, or else has a finding.
pub spec fn finds_conflicts(
  findings: [Finding],
  cluster: Cluster,
  member: Str,
  log: [Stored],
  through: Int,
) -> Bool {
  opaque

  every i in 0..min(through, min(log.size, cluster.committed.size)) {
    log[i].entry.value == cluster.committed[i].entry.value
      or cluster.replica(member).trail.losers.has(i, log[i].entry.value)
      or any finding in findings { names_loser(finding.violation, i + 1, log[i].entry.value) }
  }
}

// No two of the findings are conflicts that the member has committed before.
pub spec fn repeats_one_at_most(findings: [Finding], cluster: Cluster, member: Str) -> Bool {
  every later, finding in findings {
    if is_repeat(finding.violation, cluster, member) {
      every i in 0..later { not is_repeat(findings[i].violation, cluster, member) }
    }
  }
}

spec fn has_one_repeat_at_most(offsets: [Size], losers: Losers, log: [Stored]) -> Bool {
  (every offset in offsets { offset < log.size }) and every later, offset in offsets {
    if losers.has(offset, log[offset].entry.value) {
      every i in 0..later { not losers.has(offsets[i], log[offsets[i]].entry.value) }
    }
  }
}

pub spec fn is_repeat(violation: Violation, cluster: Cluster, member: Str) -> Bool {
  violation is :conflicting_commit(index, _, entry)
    and index >= 1
    and cluster.replica(member).trail.losers.has(index - 1, entry)
}

pub spec fn names_loser(violation: Violation, index: Int, entry: Entry) -> Bool {
  violation is :conflicting_commit(at, _, second) and at == index and second == entry
}

spec fn is_same(cluster: Cluster, log: Copies, offset: Int) -> Bool {
  log.items[offset].entry.value == cluster.committed[offset].entry.value
}

// Each index that the member newly commits has no other committed entry.
pub spec fn agrees(cluster: Cluster, member: Str, through: Int) -> Bool {
  replica = cluster.replica(member)
  every i in replica.commit_index..min(
    through,
    min(replica.log.memory.size, cluster.committed.size),
  ) {
    is_same(cluster, replica.log.memory, i)
  }
}

// The same of an install, which newly commits all that it brings.
pub spec fn install_agrees(cluster: Cluster, member: Str, overlap: Overlap) -> Bool {
  start = min(cluster.replica(member).commit_index, overlap.size)
  every i in start..min(overlap.snapshot.size(), cluster.committed.size) {
    is_same(cluster, overlap.snapshot.copies.value, i)
  }
}
