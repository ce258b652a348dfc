// Runs a trace through the auditor and the model, and checks all that can be checked of each
// answer.

import logaudit { Auditor, Event, Fault, InvalidEvent, Membership, Problem, Violation, audit }
import ./changes {
  Step, check_shows_lost_leadership, check_shows_lost_vote, check_shows_removals,
  check_shows_return,
}
import ./evidence { check_is_shown, check_shows_membership }
import ./helpers { refusal }
import ./model { Model }

// A kind of fault, which tells the shortfalls and the losses apart too.
pub type Kind =
  | double_vote
  | unsupported_election
  | two_leaders
  | log_mismatch
  | conflicting_commit
  | not_leader
  | no_majority
  | earlier_term
  | not_in_log
  | truncated
  | last_copy_crashed
  | last_copy_wiped
  | missing_from_leader
  | unsupported_apply
  | apply_out_of_order
  | unsafe_compaction

pub fn kind(violation: Violation) -> Kind {
  match violation {
    :double_vote(_, _, _, _) => :double_vote
    :unsupported_election(_, _, _, _) => :unsupported_election
    :two_leaders(_, _, _) => :two_leaders
    :log_mismatch(_, _, _, _) => :log_mismatch
    :conflicting_commit(_, _, _) => :conflicting_commit
    :unsupported_commit(_, _, :not_leader) => :not_leader
    :unsupported_commit(_, _, :no_majority(_, _, _)) => :no_majority
    :unsupported_commit(_, _, :earlier_term(_, _)) => :earlier_term
    :unsupported_commit(_, _, :not_in_log) => :not_in_log
    :lost_entry(_, _, _, :truncated) => :truncated
    :lost_entry(_, _, _, :last_copy_crashed) => :last_copy_crashed
    :lost_entry(_, _, _, :last_copy_wiped) => :last_copy_wiped
    :lost_entry(_, _, _, :missing_from_leader(_)) => :missing_from_leader
    :unsupported_apply(_, _, _, _) => :unsupported_apply
    :apply_out_of_order(_, _, _) => :apply_out_of_order
    :unsafe_compaction(_, _) => :unsafe_compaction
  }
}

// The evidence is a few events of the trace, in order, and ends with the latest.
fn check_evidence(fault: Fault, trace: [Event], members: Int) {
  numbers = fault.evidence.map(cited => cited.number)
  expect fault.at == trace.size and numbers.last() == fault.at
  expect numbers.is_sorted() and Set.of(numbers).size == numbers.size
  most = match fault.violation {
    :unsupported_commit(_, _, :no_majority(_, _, _)) => 2 * members + 2
    :lost_entry(_, _, _, :missing_from_leader(_)) => 6
    else => members + 4
  }

  // A brought copy takes three events to cite, where an appended one takes one.
  has_install = fault.evidence.any(cited => cited.event is :install(_, _))
  expect numbers.size <= if has_install { 3 * most } else { most }
  expect fault.evidence.all(cited => cited.event == trace[cited.number - 1])
}

// A report grows no faster than its trace. An event may have a fault for each member and two more,
// and any others have to be paid for by an append, or by an entry that an install brought.
fn check_size(faults: [Fault], steps: [Step], members: Int) {
  faulty_events = Set.of(faults.map(fault => fault.at)).size
  appends = steps.count(step => step.event is :append(_, _, _))
  installs =
    steps.filter(step => step.event is :install(_, _) and step.after.log != step.before.log)
  expect faults.size
    <= faulty_events * (members + 2) + appends + installs.sum(step => step.after.log.size)
}

// However few faults there are, each losing entry that a member has committed is named in a fault
// of that member's. And of the latest event's faults, which follow the first `known`, at most one
// names a conflict that the member has had before.
fn check_lists_conflicts(auditor: Auditor, known: Int, steps: [Step]) {
  Step { event, after, .. } = steps[steps.size - 1]
  if event is not (:commit(_, _) | :snapshot(_, _, _) | :install(_, _)) { return }
  earlier = auditor.faults[..known].filter_map(fault => {
    if steps[fault.at - 1].event.member() == event.member() { some(fault.violation) } else { none }
  })

  latest = auditor.faults[known..].map(fault => fault.violation)
  expect latest.count(found => found is :conflicting_commit(_, _, _) and earlier.has(found)) <= 1
  for offset, entry in after.log[..after.commit_index] {
    first = auditor.committed(offset + 1) else panic("the index is committed")
    conflict = Violation.conflicting_commit(offset + 1, first, entry)
    expect entry == first or earlier.has(conflict) or latest.has(conflict)
  }
}

// The faults that a commit would have drawn after these events.
fn faults_of(initial: Membership, before: [Event], commit: Event) -> List<Violation> {
  audit(initial, before + [commit])
    .filter(fault => fault.at > before.size)
    .map(fault => fault.violation)
}

// An unsupported commit names the index where its trouble starts. A commit that stopped there would
// have had the same fault, and one that stopped just short wouldn't have had its kind.
fn check_is_first(violation: Violation, initial: Membership, before: [Event]) {
  :unsupported_commit(member, index, _) = violation else return
  expect faults_of(initial, before, :commit(member, index)).has(violation)
  expect faults_of(initial, before, :commit(member, index - 1))
    .all(other => kind(other) != kind(violation))
}

// An uncovered commit's words say which of the leader's own entries no majority had saved: either
// all of them, or those that would cover the named one. That has to be so.
fn check_words_are_true(violation: Violation, commit: Event, model: Model) {
  :unsupported_commit(member, index, :earlier_term(_, term)) = violation else return
  :commit(_, through) | :snapshot(_, _, through) = commit else panic("the fault is a commit's")
  leader = model.members[member]
  is_own = leader.log.map(held => held.entry.term == term)
  for own in 1..=leader.log.size {
    if not is_own[own - 1] or not model.is_durable(leader, own) { continue }
    expect "{violation}".ends_with("no majority had saved an entry of term {term} that covers it")

    starts_last_run = own > 1 and not is_own[own - 2] and not is_own[own..].has(false)
    expect own < index or (own > through and not starts_last_run)
  }
}

// A member that is refused for being down is told of the kind of event that took it down.
fn check_refusal_is_true(problem: Problem, member: Text, steps: [Step]) {
  if problem != :member_is_down { return }
  stop = steps.last_where(step => step.event.member() == member) else panic("it went down")
  expect "{problem}".contains(if stop.event is :wipe(_) { "wipe" } else { "crash" })
}

// A member that compacts too far may once have saved a snapshot that reached. Then the words have
// to speak of what it has now, and the evidence has to show what took that snapshot.
fn check_compaction_is_true(fault: Fault, model: Model) {
  :unsafe_compaction(member, through) = fault.violation else return
  saved_at = 1
    + (model.past.find_last_where(
      event => event is :save_snapshot(saver, name)
        and saver == member
        and model.snapshots[name].log.size >= through
    ) else return)
  expect "{fault.violation}".contains("has no saved snapshot")
  expect fault.evidence.any(cited => cited.event == :wipe(member) and cited.number > saved_at)
}

// Runs the events through both, and returns the kinds of fault that they found.
pub fn compare(initial: Membership, events: [Event]) -> List<Kind> {
  var auditor = Auditor.new(initial), model = Model { initial }, kinds = List<Kind>()
  var steps = List<Step>()
  for event in events {
    name: Text = event.member()
    known = auditor.faults.size
    if model.problem(name, event) is some(problem) {
      expect refusal(edit auditor, event) == InvalidEvent { number: model.past.size + 1, problem }
      expect auditor.faults.size == known and auditor.member(name) == model.state(name)
      check_refusal_is_true(problem, name, steps)
      continue
    }

    expected = model.step(name, event)
    before = auditor.member(name)
    auditor.record(event)
    steps.push(Step { event, before, after: auditor.member(name) })
    faults = auditor.faults[known..]
    expect faults.map(fault => fault.violation) == expected.map(((violation, _)) => violation)
    for position, (violation, earlier) in expected {
      cited = faults[position].evidence.map(cited => cited.number)
      expect Set.of(cited) == Set.of(earlier + [model.past.size])
      check_evidence(faults[position], model.past, model.members.size)
      check_is_shown(faults[position], initial)
      check_shows_membership(faults[position], initial, model.state(name).membership)
      check_shows_removals(faults[position], steps)
      check_shows_lost_leadership(faults[position], steps)
      check_shows_lost_vote(faults[position], steps)
      check_shows_return(faults[position], steps)
      check_words_are_true(violation, event, model)
      check_compaction_is_true(faults[position], model)
      check_is_first(violation, initial, model.past[..model.past.size - 1])
      kinds.push(kind(violation))
    }

    check_lists_conflicts(auditor, known, steps)
    expect auditor.member(name) == model.state(name)
  }

  check_size(auditor.faults, steps, model.members.size)
  expect model.members.all((name, _) => auditor.member(name) == model.state(name))
  for index in 0..=model.committed.size + 1 {
    expect auditor.committed(index) == model.committed_at(index)
  }

  // Whatever the rules say, no committed entry vanishes from every log without a word.
  if not auditor.faults.any(fault => fault.violation is :lost_entry(_, _, _, _)) {
    for offset, commit in model.committed {
      expect model.members.any((_, member) => member.at(offset + 1) == commit.entry)
    }
  }

  // Nor does a later leader get away with having lacked one, whichever came first.
  for election in model.elections {
    for offset, commit in model.committed {
      if commit.term >= election.term or election.winner.at(offset + 1) == commit.entry { continue }
      expect auditor.faults.any(
        fault => fault.at >= election.at
          and fault.violation is :lost_entry(member, _, _, :missing_from_leader(_))
          and member == election.name
      )
    }
  }

  kinds
}
