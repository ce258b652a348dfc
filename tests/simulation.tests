import logaudit { Auditor, Violation, audit }
import ./raft { Bug, first_membership, simulate_raft }

test "a correct Raft gets no complaint" (seed: Int) {
  expect audit(first_membership(), simulate_raft(seed, 2000)) == []
}

// Without this, the test above could pass on runs in which nothing happens.
test "the correct runs commit, overwrite and change their membership" {
  var commits = 0, truncations = 0, changes = 0
  for seed in 0..30 {
    events = simulate_raft(seed, 3000)
    expect audit(first_membership(), events) == []
    commits += events.count(event => event is :commit(_, _))
    truncations += events.count(event => event is :truncate(_, _))
    changes += events.count(
      event => event is :append(_, _, entry) and entry.content is :membership(_)
    )
  }

  expect commits > 300 and truncations > 30 and changes > 100
}

test "a correct Raft with snapshots gets no complaint" (seed: Int) {
  expect audit(first_membership(), simulate_raft(seed, 2000, has_snapshots: true)) == []
}

test "the correct runs catch up by snapshot, and have saves that wait" {
  var catches = 0, waits = 0
  for seed in 0..100 {
    var auditor = Auditor.new(first_membership())
    for event in simulate_raft(seed, 3000, has_snapshots: true) {
      before = auditor.member(event.member())
      auditor.record(event)
      after = auditor.member(event.member())
      if event is :install(_, _) and after.log != before.log { catches += 1 }
      if event is :save(_, through) and after.saved_log.size < through { waits += 1 }
    }

    expect auditor.faults == []
  }

  expect catches > 30 and waits > 30
}

test "a correct Raft whose disks are replaced gets no complaint" (seed: Int, has_snapshots: Bool) {
  events = simulate_raft(seed, 2000, has_snapshots: has_snapshots, has_wipes: true)
  expect audit(first_membership(), events) == []
}

test "the correct runs wipe members that had committed entries" {
  var wipes = 0
  for seed in 0..100 {
    var auditor = Auditor.new(first_membership())
    for event in simulate_raft(seed, 3000, has_snapshots: true, has_wipes: true) {
      if event is :wipe(member) and auditor.member(member).commit_index > 0 { wipes += 1 }
      auditor.record(event)
    }

    expect auditor.faults == []
  }

  expect wipes > 30
}

fn is_symptom(bug: Bug, violation: Violation) -> Bool {
  match bug {
    :forgets_vote => violation is :double_vote(_, _, _, _)
    :acknowledges_unsaved => violation is :unsupported_commit(_, _, :no_majority(_, _, _))
    :votes_for_short_log => violation is :lost_entry(_, _, _, :missing_from_leader(_))
    :commits_earlier_term => violation is :unsupported_commit(_, _, :earlier_term(_, _))
    :skips_consistency_check => violation is :log_mismatch(_, _, _, _)
    :ignores_outgoing_voters => violation is :unsupported_commit(_, _, :no_majority(_, _, _))
    :always_truncates => violation is :lost_entry(_, _, _, :truncated)
    :applies_early => violation is :unsupported_apply(_, _, _, none)
    :obeys_old_leader => violation is :lost_entry(_, _, _, :missing_from_leader(_))
    :compacts_unsaved => violation is :unsafe_compaction(_, _)
    :acknowledges_unsaved_snapshot => violation is :unsupported_commit(_, _, :no_majority(_, _, _))
    :installs_old_snapshot => violation is :apply_out_of_order(_, _, _)
    :install_drops_tail => violation is :lost_entry(_, _, _, :truncated)
    :counts_wiped_copies => violation is :unsupported_commit(_, _, :no_majority(_, _, _))
    :votes_before_catching_up => violation is :lost_entry(_, _, _, :missing_from_leader(_))
  }
}

fn is_caught(bug: Bug) -> Bool {
  for seed in 0..300 {
    events = simulate_raft(seed, 2000, bug, bug.needs_snapshots(), bug.needs_wipes())
    faults = audit(first_membership(), events)
    if faults.first() is some(first) and is_symptom(bug, first.violation) { return true }
  }

  false
}

test "each planted bug shows up as the first fault of some run" { expect is_caught(each(Bug.all)) }

test "a run goes on after one of two leaders of a term has cut the other's log short" {
  faults = audit(first_membership(), simulate_raft(-2785712543, 1500, :forgets_vote))
  expect faults.any(fault => fault.violation is :two_leaders(_, _, _))
}
