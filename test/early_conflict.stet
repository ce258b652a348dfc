// Audits four long runs of 200,000 entries, with and without a conflict at index 1. In each, a
// member starts again 10,000 times, and the conflict mustn't make any of that read a whole log.

import logaudit { Auditor, Entry, Membership }

const rounds = 10_000
const entries_per_round = 20

table Recovery            | faults: Int {
  wiped_with_own_snapshot | rounds + 4
  old_snapshot_and_commit | rounds + 4
  two_commits             | rounds + 3
  unsaved_own_snapshot    | rounds + 4
}

fn entry(index: Int) -> Entry { Entry.command(1, "x{index}") }

fn run_round(edit auditor: Auditor, recovery: Recovery, round: Int) {
  size = round * entries_per_round
  for index in size - entries_per_round + 1..=size {
    for name in ["a", "b"] {
      auditor.record(:append(name, index, entry(index)))
      auditor.record(:save(name, index))
    }

    auditor.record(:commit("a", index))
    if recovery is (:wiped_with_own_snapshot | :unsaved_own_snapshot) {
      auditor.record(:append("c", index, entry(index)))
    }

    if recovery is :wiped_with_own_snapshot { auditor.record(:save("c", index)) }
  }

  snapshot = "s{round}"
  match recovery {
    :wiped_with_own_snapshot => {
      if round == 1 { auditor.record(:snapshot("a", "s", size)) }
      auditor.record(:snapshot("c", snapshot, size))
      auditor.record(:wipe("c"))
      auditor.record(:restart("c"))
      auditor.record(:save_snapshot("c", snapshot))
      auditor.record(:install("c", snapshot))
    }
    :old_snapshot_and_commit => {
      if round == 1 {
        auditor.record(:snapshot("b", "s", size))
        auditor.record(:save_snapshot("b", "s"))
      }

      auditor.record(:restart("b"))
      auditor.record(:install("b", "s"))
      auditor.record(:commit("b", size))
    }
    :two_commits => {
      auditor.record(:restart("b"))
      auditor.record(:commit("b", entries_per_round))
      auditor.record(:commit("b", size))
    }
    :unsaved_own_snapshot => {
      auditor.record(:snapshot("c", snapshot, size))
      auditor.record(:restart("c"))
      auditor.record(:install("c", snapshot))
    }
  }
}

// Returns the number of faults and the time taken, or none as soon as that passes the limit.
fn run(recovery: Recovery, has_conflict: Bool, limit: Duration) -> (Int, Duration)? {
  started = Clock.monotonic()
  var auditor = Auditor.new(Membership.of(["a", "b", "c"]))
  if has_conflict {
    auditor.record(:append("d", 1, Entry.command(0, "z1")))
    auditor.record(:commit("d", 1))
  }

  for voter in ["a", "b"] { auditor.record(:vote(voter, 1, "a")) }
  auditor.record(:elect("a", 1))
  for round in 1..=rounds {
    run_round(edit auditor, recovery, round)
    if Clock.monotonic() - started > limit { return none }
  }

  (auditor.faults.size, Clock.monotonic() - started)
}

// A busy machine can slow any one run, so both are timed again if the second is too slow.
fn is_quick(recovery: Recovery) -> Bool {
  for _ in 0..3 {
    (complaints, usual) = run(recovery, has_conflict: false, limit: 1m) else continue
    (faults, time) = run(recovery, has_conflict: true, limit: usual * 3) else continue
    Console.print("{recovery}: {faults} faults in {time}, against {complaints} in {usual}")
    return complaints == 0 and faults == recovery.faults
  }

  Console.print("{recovery}: the conflict makes it over three times as slow")
  false
}

fn main() -> u8 {
  if Recovery.all.map(recovery => is_quick(recovery)).has(false) { 1 } else { 0 }
}
