// Audits a long run with 200,000 faults, each of which cites a removal. It would take far too long
// if a fault searched the trace for one, or every removal at its index.

import logaudit { Auditor, Entry, Membership }

const entries = 100_000
const terms = 100_000

fn win(edit auditor: Auditor, leader: Text, term: Int, voter: Text) {
  auditor.record(:vote(leader, term, leader))
  auditor.record(:vote(voter, term, leader))
  auditor.record(:elect(leader, term))
}

fn main() -> u8 {
  var auditor = Auditor.new(Membership.of(["a", "b", "c"]))

  // Events 1 and 2, which every fault of an election has to cite.
  auditor.record(:append("c", 1, Entry.command(1, "command 1")))
  auditor.record(:restart("c"))

  // The leader commits each entry just after its follower has lost it.
  win(edit auditor, "a", 1, "b")
  for index in 1..=entries {
    entry = Entry.command(1, "command {index}")
    auditor.record(:append("a", index, entry))
    auditor.record(:save("a", index))
    auditor.record(:append("b", index, entry))
    auditor.record(:truncate("b", index))
    auditor.record(:commit("a", index))
    auditor.record(:append("b", index, entry))
  }

  // Then c wins again and again with an empty log, and loses its own first entry each time.
  for term in 2..2 + terms {
    win(edit auditor, "c", term, "b")
    auditor.record(:append("c", 1, Entry.command(term, "no-op")))
    auditor.record(:restart("c"))
  }

  commits = auditor.faults.count(
    fault => fault.violation is :unsupported_commit("a", index, _)
      and fault.evidence.any(cited => cited.event == :truncate("b", index))
  )
  elections = auditor.faults.count(
    fault => fault.violation is :lost_entry("c", 1, _, _)
      and fault.evidence.map(cited => cited.number).starts_with([1, 2])
  )
  Console.print("{auditor.faults.size} faults: {commits} of commits and {elections} of elections")
  is_right = commits == entries and elections == terms and auditor.faults.size == entries + terms
  if is_right and auditor.faults.all(fault => fault.evidence.size <= 7) { 0 } else { 1 }
}
