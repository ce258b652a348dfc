// Audits four long runs of 200,000 entries, with and without a conflict at index 1. In each, a
// member starts again 10,000 times, and the conflict mustn't make any of that read a whole log.

import logaudit { Auditor, Entry }
import ./shared/runs { entries_per_round, entry, run_round, store, three_members, win }
import ./shared/timing { is_quick }

const rounds = 10_000
const attempts = 3

table Recovery            | faults: Int {
  wiped_with_own_snapshot | rounds + 4
  old_snapshot_and_commit | rounds + 4
  two_commits             | rounds + 3
  unsaved_own_snapshot    | rounds + 4
}

// Ends a round, which has left a and b with logs of this size.
fn recover(edit auditor: Auditor, recovery: Recovery, round: Int, size: Int) {
  for index in size - entries_per_round + 1..=size {
    if recovery is :wiped_with_own_snapshot { store(edit auditor, ["c"], index) }
    if recovery is :unsaved_own_snapshot { auditor.record(:append("c", index, entry(index))) }
  }

  snapshot = "s{round}"
  match recovery {
    :wiped_with_own_snapshot => {
      if round == 1 { auditor.record(:snapshot("a", "s", size)) }
      auditor.record(:snapshot("c", snapshot, size))
      auditor.record(:wipe("c"))
      auditor.record(:restart("c"))
      auditor.record(:save_snapshot("c", snapshot))
      auditor.record(:install("c", snapshot))
    }
    :old_snapshot_and_commit => {
      if round == 1 {
        auditor.record(:snapshot("b", "s", size))
        auditor.record(:save_snapshot("b", "s"))
      }

      auditor.record(:restart("b"))
      auditor.record(:install("b", "s"))
      auditor.record(:commit("b", size))
    }
    :two_commits => {
      auditor.record(:restart("b"))
      auditor.record(:commit("b", entries_per_round))
      auditor.record(:commit("b", size))
    }
    :unsaved_own_snapshot => {
      auditor.record(:snapshot("c", snapshot, size))
      auditor.record(:restart("c"))
      auditor.record(:install("c", snapshot))
    }
  }
}

// Checks a run's number of faults, and returns its time, or none as soon as that passes the limit.
fn time(recovery: Recovery, has_conflict: Bool, limit: Duration) -> Duration? {
  started = Clock.monotonic()
  var auditor = three_members()
  if has_conflict {
    auditor.record(:append("d", 1, Entry.command(0, "z1")))
    auditor.record(:commit("d", 1))
  }

  win(edit auditor, "a", 1, "b")
  var size = 0
  for round in 1..=rounds {
    size = run_round(edit auditor, size)
    recover(edit auditor, recovery, round, size)
    if Clock.monotonic() - started > limit { return none }
  }

  expected = if has_conflict { recovery.faults } else { 0 }
  if auditor.faults.size != expected {
    panic("{recovery} has {auditor.faults.size} faults, and not {expected}")
  }

  elapsed = Clock.monotonic() - started
  Console.print("{recovery}: {expected} faults in {elapsed}")
  elapsed
}

fn time_usual(recovery: Recovery) -> Duration {
  time(recovery, has_conflict: false, limit: 1m) else panic("{recovery} takes over a minute")
}

fn main() -> u8 {
  var slow = 0
  for recovery in Recovery.all {
    is_cheap = is_quick(
      attempts,
      time_usual(recovery),
      () => time_usual(recovery),
      limit => time(recovery, has_conflict: true, limit: limit) is not none,
    )
    if is_cheap { continue }
    Console.print("{recovery}: the conflict makes it over three times as slow")
    slow += 1
  }

  if slow == 0 { 0 } else { 1 }
}
