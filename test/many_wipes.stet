// Audits long runs of 200,000 entries, in which a member is wiped 10,000 times and catches up by
// snapshot. They would take far too long, or fill the memory, if a wipe read or copied a whole log.

import logaudit { Auditor }
import ./shared/runs { entries_per_round, run_round, three_members, win }

const rounds = 10_000

// The members a and b store every entry. After each of a's snapshots, `wiped` gets a new disk, and
// saves and installs that snapshot.
fn run(wiped: Text) -> Auditor {
  var auditor = three_members()
  win(edit auditor, "a", 1, "b")

  var size = 0
  for round in 1..=rounds {
    size = run_round(edit auditor, size)
    snapshot = "s{round}"
    auditor.record(:snapshot("a", snapshot, size))
    auditor.record(:wipe(wiped))
    auditor.record(:restart(wiped))
    auditor.record(:save_snapshot(wiped, snapshot))
    auditor.record(:install(wiped, snapshot))
    auditor.record(:compact(wiped, size))
  }

  auditor
}

// The run is correct until all three disks are replaced at once.
fn reports_only_the_last_copy() -> Bool {
  var auditor = run("c")
  for name in ["a", "b", "c"] { auditor.record(:wipe(name)) }
  [only] = auditor.faults else return false
  only.evidence.map(cited => "{cited.event}") == [
    `a appends "command 1" of term 1 at index 1`,
    "a commits through index 1",
    "a takes snapshot s{rounds} through index {rounds * entries_per_round}",
    "c installs snapshot s{rounds}",
    "c is wiped",
  ]
}

fn main() -> u8 {
  results = [run("b").faults.is_empty(), reports_only_the_last_copy()]
  Console.print("{results}")
  if results.has(false) { 1 } else { 0 }
}
