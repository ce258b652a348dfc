// What the audit reports.

import ./entry { Entry }
import ./event { Event }
import ./membership { Membership }

pub type Violation =
  // A member voted for two candidates in one term.
  | double_vote(member: Text, term: Int, first: Text, second: Text)
  // A member became leader without the votes of a majority.
  | unsupported_election(member: Text, term: Int, voters: List<Text>, membership: Membership)
  // Two members became leader of one term.
  | two_leaders(term: Int, first: Text, second: Text)
  // Two different entries were committed at one index.
  | conflicting_commit(index: Int, first: Entry, second: Entry)

pub data NumberedEvent { number: Int, event: Event }

// The evidence is in order, and ends with the event that broke the promise, whose number is `at`.
pub data Fault { at: Int, violation: Violation, evidence: List<NumberedEvent> }

// What a rule returns: a violation, and the numbers of the earlier events that show it.
pub data Finding { violation: Violation, earlier: List<Int> }

// The history ends with the event that the finding is about.
pub fn Finding.into_fault(take self, history: [Event]) -> Fault {
  var numbers = @earlier.sorted()
  numbers.push(history.size)
  numbers.dedup()
  evidence = numbers.map(number => NumberedEvent { number, event: history[number - 1] })
  Fault { at: history.size, violation: @violation, evidence }
}
