// Audits a long run in which two members each go on alone, and restart every term. It would fill
// the memory if each restart reported all of a member's conflicts again.

import logaudit { Auditor, Entry, Membership }

const names: List<Text> = ["a", "b"]
const terms_each = 2000
const entries_per_term = 50

fn run_term(edit auditor: Auditor, name: Text, term: Int, log_size: Int) {
  auditor.record(:restart(name))
  auditor.record(:vote(name, term, name))
  auditor.record(:elect(name, term))
  for index in log_size + 1..=log_size + entries_per_term {
    auditor.record(:append(name, index, Entry.command(term, "command {index}")))
    auditor.record(:save(name, index))
    auditor.record(:commit(name, index))
  }
}

fn main() -> u8 {
  var auditor = Auditor.new(Membership.of(names))
  for name in names {
    auditor.record(:append(name, 1, Entry.membership(0, Membership.of([name]))))
    auditor.record(:save(name, 1))
  }

  var log_size = 1
  for round in 0..terms_each {
    for side, name in names { run_term(edit auditor, name, 2 * round + side + 1, log_size) }
    log_size += entries_per_term
    if auditor.faults.size > 2 * log_size {
      Console.print("{auditor.faults.size} faults for logs of {log_size} entries")
      return 1
    }
  }

  var disputed = Set<Int>()
  for fault in auditor.faults {
    if fault.violation is :conflicting_commit(index, _, _) { disputed.add(index) }
  }

  Console.print("{auditor.faults.size} faults, with conflicts at {disputed.size} indexes")
  if disputed.size == log_size { 0 } else { 1 }
}
