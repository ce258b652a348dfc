// Audits four long runs, each of 200,000 entries, with 10,000 snapshots and 10,000 restarts that
// install one. They would take far too long, or fill the memory, if any of those events read or
// copied a whole log.

import logaudit { Auditor, Entry }
import ./shared/runs { entries_per_round, run_round, three_members, win }

const rounds = 10_000

// The members a and b store every entry, and take turns at the snapshots. After each, `installer`
// restarts and installs it. If that is c, it has no other way to catch up.
fn run(edit auditor: Auditor, installer: Text, saves: Bool) {
  win(edit auditor, "a", 1, "b")

  var size = 0
  for round in 1..=rounds {
    size = run_round(edit auditor, size)
    snapshot = "s{round}"
    auditor.record(:snapshot(if round % 2 == 0 { "a" } else { "b" }, snapshot, size))
    if saves {
      auditor.record(:save_snapshot(installer, snapshot))
      auditor.record(:compact(installer, size))
    }

    auditor.record(:restart(installer))
    auditor.record(:install(installer, snapshot))
  }
}

fn is_correct_when_saved() -> Bool {
  var auditor = three_members()
  run(edit auditor, "b", saves: true)
  auditor.faults.is_empty()
}

// Each restart loses the whole log, and each install brings it again.
fn is_traced_when_unsaved() -> Bool {
  var auditor = three_members()
  run(edit auditor, "c", saves: false)
  auditor.record(:restart("c"))
  auditor.record(:apply("c", 1))
  [only] = auditor.faults else return false
  only.evidence.map(cited => "{cited.event}") == [
    `a appends "command 1" of term 1 at index 1`,
    "a commits through index 1",
    "a takes snapshot s{rounds} through index {rounds * entries_per_round}",
    "c installs snapshot s{rounds}",
    "c restarts",
    "c applies index 1",
  ]
}

// Another entry was the first committed at index 1, so no later log agrees with what is committed.
fn repeats_one_conflict(installer: Text, saves: Bool) -> Bool {
  var auditor = three_members()
  auditor.record(:append("d", 1, Entry.command(0, "rival")))
  auditor.record(:snapshot("d", "rival", 1))
  run(edit auditor, installer, saves)
  conflicts = auditor.faults.count(fault => fault.violation is :conflicting_commit(1, _, _))

  // Each install repeats it, and a and b each commit it once. The rival's commit and a's election
  // are the other two faults.
  conflicts == rounds + 2 and auditor.faults.size == conflicts + 2
}

fn main() -> u8 {
  results = [
    is_correct_when_saved(),
    is_traced_when_unsaved(),
    repeats_one_conflict("b", saves: true),
    repeats_one_conflict("c", saves: false),
  ]
  Console.print("{results}")
  if results.has(false) { 1 } else { 0 }
}
