// Audits a long run with 200,000 faults, each of which cites a removal. It would take far too long
// if a fault searched the trace for one, or every removal at its index.

import logaudit { Entry }
import ./shared/runs { entry, store, three_members, win }

const entries = 100_000
const terms = 100_000

fn main() -> u8 {
  var auditor = three_members()

  // Events 1 and 2, which every fault of an election has to cite.
  auditor.record(:append("c", 1, entry(1)))
  auditor.record(:restart("c"))

  // The leader commits each entry just after its follower has lost it.
  win(edit auditor, "a", 1, "b")
  for index in 1..=entries {
    store(edit auditor, ["a"], index)
    auditor.record(:append("b", index, entry(index)))
    auditor.record(:truncate("b", index))
    auditor.record(:commit("a", index))
    auditor.record(:append("b", index, entry(index)))
  }

  // Then c wins again and again with an empty log, and loses its own first entry each time.
  for term in 2..2 + terms {
    win(edit auditor, "c", term, "b")
    auditor.record(:append("c", 1, Entry.command(term, "no-op")))
    auditor.record(:restart("c"))
  }

  commits = auditor.faults.count(
    fault => fault.violation is :unsupported_commit("a", index, _)
      and fault.evidence.any(cited => cited.event == :truncate("b", index))
  )
  elections = auditor.faults.count(
    fault => fault.violation is :lost_entry("c", 1, _, _)
      and fault.evidence.map(cited => cited.number).starts_with([1, 2])
  )
  Console.print("{auditor.faults.size} faults: {commits} of commits and {elections} of elections")
  is_right = commits == entries and elections == terms and auditor.faults.size == entries + terms
  if is_right and auditor.faults.all(fault => fault.evidence.size <= 7) { 0 } else { 1 }
}
