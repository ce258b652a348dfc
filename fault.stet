// What the audit reports.

import ./entry { Commit, Entry }
import ./event { Event, printed }
import ./membership { Membership }
import ./snapshots { Snapshots }

pub type Violation =
  // A member voted for two candidates in one term.
  | double_vote(member: Text, term: Int, first: Text, second: Text)
  // A member became leader without the votes of a majority.
  | unsupported_election(member: Text, term: Int, voters: List<Text>, membership: Membership)
  // Two members became leader of one term.
  | two_leaders(term: Int, first: Text, second: Text)
  // Two logs have an entry of the same term at an index, but differ there or just before it.
  | log_mismatch(member: Text, other: Text, index: Int, term: Int)
  // Two different entries were committed at one index.
  | conflicting_commit(index: Int, first: Entry, second: Entry)
  // A member committed an entry that wasn't yet safe. The index is the first such entry's.
  | unsupported_commit(member: Text, index: Int, shortfall: Shortfall)
  // A member gave up a committed entry, or led without it. The index is the first such entry's.
  | lost_entry(member: Text, index: Int, entry: Entry, loss: Loss)
  // A member applied something other than the committed entry. `applied` is none if its log has no
  // entry at the index, and `committed` is none if nothing has been committed there.
  | unsupported_apply(member: Text, index: Int, applied: Entry?, committed: Entry?)
  // A member applied an index again, or went backward, with no restart in between.
  | apply_out_of_order(member: Text, index: Int, previous: Int)
  // A member discarded entries that none of its saved snapshots stands for.
  | unsafe_compaction(member: Text, through: Int)

pub type Shortfall =
  // The member wasn't a leader, and no leader had committed the entry.
  | not_leader
  // Too few members had saved the entry. Those in `unsaved_by` held it only in memory.
  | no_majority(saved_by: List<Text>, unsaved_by: List<Text>, membership: Membership)
  // The entry is of any term but the leader's, even a later one, and no majority had saved an entry
  // of the leader's own that covers it.
  | earlier_term(entry_term: Int, leader_term: Int)
  // The member's log doesn't reach the index.
  | not_in_log

pub type Loss =
  // The member truncated or overwrote it.
  | truncated
  // The member had the only copy, unsaved, and crashed.
  | last_copy_crashed
  // The member had the only copy, and was wiped.
  | last_copy_wiped
  // The member led a later term than the commit's, and its log lacked the entry.
  | missing_from_leader(term: Int)

pub data NumberedEvent { number: Int, event: Event }

// The evidence is in order, and ends with the event that broke the promise, whose number is `at`.
pub data Fault { at: Int, violation: Violation, evidence: List<NumberedEvent> }

// What a rule returns: a violation, and the numbers of the earlier events that show it.
pub data Finding { violation: Violation, earlier: List<Int> }

// A lost entry, shown by its first commit and some other events.
pub fn lost(member: Str, index: Int, commit: Commit, loss: Loss, also: [Int]) -> Finding {
  Finding {
    violation: :lost_entry(member, index, commit.entry.value, loss),
    earlier: [commit.appended_at, commit.at] + also,
  }
}

// The history ends with the event that the finding is about. Each install that is cited brings its
// snapshot's taking with it.
pub fn Finding.to_fault(self, history: [Event], snapshots: Snapshots) -> Fault {
  claim identical(result.violation, @violation) and result.at == history.size
  claim result.cites(history)

  var numbers = @earlier + [history.size]
  for position in 0..numbers.size {
    if history[numbers[position] - 1] is :install(_, name) {
      numbers.push(snapshots.by_name[name].taken_at)
    }
  }

  numbers.sort()
  numbers.dedup()
  evidence = numbers.map(number => NumberedEvent { number, event: history[number - 1] })
  Fault { at: history.size, violation: @violation, evidence }
}

Fault is Shown {
  fn text(self) -> Text {
    var text = "event {@at}: {@violation}"
    for cited in @evidence { text.add("\n  {cited.number}. {cited.event}") }
    text
  }
}

Violation is Shown {
  fn text(self) -> Text {
    match self {
      :double_vote(member, term, first, second) =>
        "double vote: {printed(member)} voted for both {printed(first)} and {printed(second)} "
          + "in term {term}"
      :unsupported_election(member, term, voters, membership) =>
        "unsupported election: {printed(member)} leads term {term} with the votes of {voters}, "
          + "which isn't a majority of {membership}"
      :two_leaders(term, first, second) =>
        "two leaders: {printed(first)} and {printed(second)} both led term {term}"
      :log_mismatch(member, other, index, term) =>
        "log mismatch: {printed(member)} and {printed(other)} both have term {term} "
          + "at index {index}, but their logs differ by then"
      :conflicting_commit(index, first, second) =>
        "conflicting commit: both {first} and {second} were committed at index {index}"
      :unsupported_commit(member, index, shortfall) =>
        "unsupported commit: {printed(member)} committed index {index}, "
          + "but {describe_shortfall(shortfall)}"
      :lost_entry(member, index, entry, loss) =>
        "lost entry: {entry} was committed at index {index}, "
          + "but {printed(member)} {describe_loss(loss)}"
      :unsupported_apply(member, index, applied, committed) => {
        own = if applied is some(entry) { "{entry}" } else { "an entry that it lacks" }
        agreed = if committed is some(entry) { "{entry}" } else { "nothing" }
        "unsupported apply: {printed(member)} applied {own} at index {index}, "
          + "where {agreed} is committed"
      }
      :apply_out_of_order(member, index, previous) =>
        "apply out of order: {printed(member)} applied index {index} after index {previous}"
      :unsafe_compaction(member, through) =>
        "unsafe compaction: {printed(member)} compacted through index {through}, "
          + "but has no saved snapshot that reaches it"
    }
  }
}

fn describe_shortfall(shortfall: Shortfall) -> Text {
  match shortfall {
    :not_leader => "it isn't a leader, and no leader had committed that"
    :no_majority(saved_by, unsaved_by, membership) => {
      text = "it was saved by {saved_by}, which isn't a majority of {membership}"
      if unsaved_by.is_empty() { text } else { "{text} (it was unsaved on {unsaved_by})" }
    }
    :earlier_term(entry_term, leader_term) =>
      "that is from term {entry_term}, and no majority had saved an entry of term {leader_term} "
        + "that covers it"
    :not_in_log => "its log has no such entry"
  }
}

fn describe_loss(loss: Loss) -> Text {
  match loss {
    :truncated => "removed it"
    :last_copy_crashed => "crashed without saving the last copy"
    :last_copy_wiped => "was wiped while it had the last copy"
    :missing_from_leader(term) => "led term {term} without it"
  }
}

// The evidence is real events of this trace, in order and without repeats, and ends with the
// fault's own.
pub spec fn Fault.cites(self, trace: [Event]) -> Bool {
  @evidence.last()?.number == @at
    and (every i in 1..@evidence.size { @evidence[i - 1].number < @evidence[i].number })
    and every cited in @evidence {
      1 <= cited.number <= trace.size and identical(cited.event, trace[cited.number - 1])
    }
}
