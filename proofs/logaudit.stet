// The lemmas behind the claims on an Auditor. They only guide the prover.

part of logaudit

// So a compaction needn't look through the member's snapshots.
proof fn Auditor.reach_decides(self, member: Text, index: Int) {
  spec replica = @cluster.replica(member)

  claim index < 1 or @has_saved_through(member, index) == (index <= replica.snapshot_reach)

  prove every name: Text {
    @has_saved(member, name) == replica.saved_snapshots.has(name)
  }
}

proof fn saves_last_until_a_wipe(history: [Event], event: Event) {
  claim every member: Text, name: Text {
    is_saved_in(history + [event], member, name)
      == (event == :save_snapshot(member, name)
        or (is_saved_in(history, member, name) and event != :wipe(member)))
  }
}

// An install would cut the log before any index where that lacks the snapshot's entry.
pub proof fn Auditor.install_brings(self, member: Text, name: Text, index: Int) {
  require @snapshot_entry(name, index) is some(entry) and @entry(member, index) != entry
  require not @has_saved(member, name)

  claim @cluster.overlap(:install(member, name)) is some(found)
    and found.size < index <= found.snapshot.size()
    and found.snapshot.size() == found.snapshot.copies.items.size
  claim not @cluster.replica(member).saved_snapshots.has(name)
}

// Each losing entry that an event adds to its member's has a finding.
spec fn lists_losers(
  before: Cluster,
  after: Cluster,
  member: Str,
  findings: [reports.Finding],
) -> Bool {
  every offset: Int, entry: Entry {
    if after.replica(member).trail.losers.has(offset, entry)
        and not before.replica(member).trail.losers.has(offset, entry) {
      any finding in findings { conflicts.names_loser(finding.violation, offset + 1, entry) }
    }
  }
}

// Only a commit, a taking or an install adds any, and only among the entries that were judged.
proof fn losers_are_listed(
  before: Cluster,
  after: Cluster,
  event: Event,
  overlap: Overlap?,
  findings: [reports.Finding],
) {
  spec member = event.member()
  spec was = before.replica(member)
  spec now = after.replica(member)

  require before.committed.size <= after.committed.size
  require identical(after.committed[..before.committed.size], before.committed)
  require every i in before.committed.size..after.committed.size {
    now.log.holds(i + 1, after.committed[i].entry.value)
  }

  require identical(overlap, before.overlap(event))
  require now.updates_committed(was, event),
    now.updates_memory(was, event, overlap),
    now.updates_progress(was, event, overlap)
  require now.trail.losers.gains_conflicts(
    was.trail.losers, now.log.memory.items, now.commit_index, after.committed,
  )
  require if event is (:commit(_, through) | :snapshot(_, _, through)) {
    conflicts.finds_conflicts(findings, before, member, was.log.memory.items, through)
  }

  require if event is :install(_, _) and overlap is some(found) {
    conflicts.finds_conflicts(
      findings,
      before,
      member,
      found.snapshot.copies.items,
      found.snapshot.size(),
    )
  }

  claim lists_losers(before, after, member, findings)

  was.trail.losers.treats_equals_alike()
  if event is :install(_, _) and overlap is some(found) {
    prove every i in 0..now.commit_index {
      if i < found.snapshot.size() {
        now.log.memory.items[i].entry.value == found.snapshot.copies.items[i].entry.value
      } else {
        i < was.commit_index and identical(now.log.memory.items[i], was.log.memory.items[i])
      }
    }

    prove every i in 0..min(now.commit_index, found.snapshot.size()) {
      entry = now.log.memory.items[i].entry.value
      i >= before.committed.size
        or entry == before.committed[i].entry.value
        or was.trail.losers.has(i, entry)
        or any finding in findings { conflicts.names_loser(finding.violation, i + 1, entry) }
    } by {
      copies = found.snapshot.copies.items
      prove copies[i].entry.value == now.log.memory.items[i].entry.value
      prove was.trail.losers.has(i, copies[i].entry.value)
        == was.trail.losers.has(i, now.log.memory.items[i].entry.value)
      prove every finding in findings {
        conflicts.names_loser(finding.violation, i + 1, copies[i].entry.value)
          == conflicts.names_loser(finding.violation, i + 1, now.log.memory.items[i].entry.value)
      }
    }
  }

  prove every i in 0..min(now.commit_index, before.committed.size) {
    entry = now.log.memory.items[i].entry.value
    entry == before.committed[i].entry.value
      or was.trail.losers.has(i, entry)
      or any finding in findings { conflicts.names_loser(finding.violation, i + 1, entry) }
  }
}

// So a commit only has to list the entries that its member has never committed.
proof fn conflicts_stay_reported(
  before: Cluster,
  after: Cluster,
  member: Text,
  findings: [reports.Finding],
  earlier: [Fault],
  faults: [Fault],
) {
  require reports_conflicts(before, earlier), lists_losers(before, after, member, findings)
  require faults.size == earlier.size + findings.size and identical(faults[..earlier.size], earlier)
  require every i, finding in findings {
    identical(faults[earlier.size + i].violation, finding.violation)
  }

  require every other: Text {
    other == member or identical(after.replica(other), before.replica(other))
  }

  claim reports_conflicts(after, faults)
  claim every name: Text, offset: Int, entry: Entry {
    if after.replica(name).trail.losers.has(offset, entry)
        and not before.replica(name).trail.losers.has(offset, entry) {
      faults[earlier.size..].any(fault => conflicts.names_loser(fault.violation, offset + 1, entry))
    }
  }
}

// What an event commits is then within its member's commit index, so it's settled.
proof fn Auditor.accounts_for_commits(self, earlier: Auditor, event: Event, overlap: Overlap?) {
  spec was = earlier.cluster.replica(event.member())
  spec now = @cluster.replica(event.member())

  require identical(overlap, earlier.cluster.overlap(event)), now.updates_committed(was, event)
  require now.updates_memory(was, event, overlap), now.updates_progress(was, event, overlap)

  claim if event is (:commit(member, through) | :snapshot(member, _, through)) {
    every index in 1..=through {
      if earlier.entry(member, index) is some(entry) { @accounts_for(index, entry) }
    }
  }

  claim if event is :install(_, name) {
    every index: Int {
      if earlier.snapshot_entry(name, index) is some(entry) { @accounts_for(index, entry) }
    }
  }

  prove now.trail.losers.covers(now.log.memory.items, now.commit_index, @cluster.committed)
  prove every i in 0..now.commit_index { @accounts_for(i + 1, now.log.memory.items[i].entry.value) }
  if event is :install(_, name) and overlap is some(found) {
    prove found.snapshot.size() <= now.commit_index
    prove every i in 0..found.snapshot.size() {
      now.log.memory.items[i].entry.value == found.snapshot.copies.items[i].entry.value
    }

    prove every index in 1..=found.snapshot.size() {
      earlier.snapshot_entry(name, index) is some(entry) and @accounts_for(index, entry)
    } by {
      prove @accounts_for(index, now.log.memory.items[index - 1].entry.value)
    }
  }
}

proof fn Auditor.remembers_losers(self, earlier: Auditor, member: Text) {
  spec now = @cluster.replica(member)

  require now.trail.losers.gains_conflicts(
    earlier.cluster.replica(member).trail.losers,
    now.log.memory.items,
    now.commit_index,
    @cluster.committed,
  )
  require every other: Text {
    other == member or identical(@cluster.replica(other), earlier.cluster.replica(other))
  }

  claim every name: Text, index: Int, entry: Entry {
    @had_loser(name, index, entry)
      == (earlier.had_loser(name, index, entry)
        or (name == member and @loser(name, index) == entry))
  }
}
