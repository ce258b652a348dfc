// Audits runs in which every entry conflicts, and a member keeps catching up by an old snapshot and
// then the latest. They would fill the memory if its conflicts were listed again each time.

import logaudit { Entry }
import ./shared/runs { entries_per_round, run_round, three_members, win }

fn has_faults(rounds: Int, expected: Int) -> Bool {
  var auditor = three_members()
  for index in 1..=rounds * entries_per_round {
    auditor.record(:append("d", index, Entry.command(0, "z{index}")))
  }

  auditor.record(:commit("d", rounds * entries_per_round))
  win(edit auditor, "a", 1, "b")

  var size = 0
  for round in 1..=rounds {
    size = run_round(edit auditor, size)
    auditor.record(:snapshot("a", "s{round}", size))
    auditor.record(:wipe("c"))
    auditor.record(:restart("c"))
    for snapshot in ["s1", "s{round}"] {
      auditor.record(:save_snapshot("c", snapshot))
      auditor.record(:install("c", snapshot))
    }

    if auditor.faults.size > expected {
      Console.print("{auditor.faults.size} faults after only {round} of {rounds} rounds")
      return false
    }
  }

  Console.print("{auditor.faults.size} faults in {rounds} rounds")
  auditor.faults.size == expected
}

fn main() -> u8 {
  results = [has_faults(400, 16_799), has_faults(1000, 41_999), has_faults(10_000, 419_999)]
  if results.has(false) { 1 } else { 0 }
}
