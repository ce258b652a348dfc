// Audits a long correct run, with thousands of elections and restarts, and then one late fault. It
// would take far too long if any of those events read a whole log.

import logaudit { Auditor, Entry, Membership }

const names: List<Text> = ["n1", "n2", "n3", "n4", "n5"]
const terms = 2000
const entries_per_term = 50

fn run_term(edit auditor: Auditor, term: Int) {
  leader = names[term % names.size]
  auditor.record(:restart(leader))
  for name in names { auditor.record(:vote(name, term, leader)) }
  auditor.record(:elect(leader, term))

  for index in (term - 1) * entries_per_term + 1..=term * entries_per_term {
    entry = Entry.command(term, "command {index}")
    for name in names {
      auditor.record(:append(name, index, entry))
      auditor.record(:save(name, index))
    }

    auditor.record(:commit(leader, index))
    for name in names {
      auditor.record(:commit(name, index))
      auditor.record(:apply(name, index))
    }
  }
}

fn main() -> u8 {
  var auditor = Auditor.new(Membership.of(names))
  for term in 1..=terms { run_term(edit auditor, term) }
  auditor.record(:truncate("n3", 7))

  for fault in auditor.faults { Console.print("{fault}") }
  [only] = auditor.faults else return 1
  if only.violation is :lost_entry("n3", 7, _, :truncated) and only.evidence.size == 4 {
    0
  } else {
    1
  }
}
