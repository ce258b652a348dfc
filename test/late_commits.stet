// Audits a correct run in which an outdated leader commits a long log, an entry at a time, after
// thousands of later elections. It would take far too long if an election copied the uncommitted
// entries, or if a commit looked at each election. The last entry is one that the winners lacked.

import logaudit { Entry }
import ./shared/runs { entry, store, three_members, win }

const names: List<Text> = ["a", "b", "c"]
const terms = 20_000
const entries = 200_000

fn main() -> u8 {
  var auditor = three_members()
  win(edit auditor, "a", 1, "b")
  for index in 1..=entries { store(edit auditor, names, index) }

  // Each winner adds an entry of its own, and loses it in a crash.
  for term in 2..=terms {
    leader = names[1 + term % 2]
    win(edit auditor, leader, term, names[2 - term % 2])
    auditor.record(:append(leader, entries + 1, Entry.command(term, "no-op")))
    auditor.record(:restart(leader))
  }

  for index in 1..=entries { auditor.record(:commit("a", index)) }
  store(edit auditor, names, entries + 1)
  auditor.record(:commit("a", entries + 1))

  for fault in auditor.faults { Console.print("{fault}") }
  [first, second] = auditor.faults else return 1
  lost = entry(entries + 1)
  is_right = first.violation == :lost_entry("b", entries + 1, lost, :missing_from_leader(terms))
    and second.violation == :lost_entry("c", entries + 1, lost, :missing_from_leader(terms - 1))
  if is_right { 0 } else { 1 }
}
