// Reads a fault beside its whole trace, as a user who doubts it would. If a member's state was once
// other than the fault says, the evidence has to show what changed it. These checks go by the
// member's state before and after each event, and know nothing of which events change what.

import logaudit { Entry, Event, Fault, MemberState, TermState }

// An event, and the state of its member on either side of it.
pub data Step { event: Event, before: MemberState, after: MemberState }

// The steps end with the fault's own.
pub fn check_shows_removals(fault: Fault, steps: [Step]) {
  match fault.violation {
    :unsupported_commit(_, index, :no_majority(_, _, membership)) => {
      entry = steps[steps.size - 1].before.log[index - 1]
      for member in membership.voters.union(membership.outgoing) {
        if not holds_after(steps, member, index, entry) {
          check_shows_removal(fault, steps, member, index, entry)
        }
      }
    }
    :lost_entry(member, index, entry, :missing_from_leader(term)) => {
      election = fault.evidence.last_where(cited => cited.event == :elect(member, term))
        else panic("the election is cited")
      until_elected = steps[..election.number]
      until_lacking = if holds_after(until_elected, member, index, entry) {
        steps
      } else {
        until_elected
      }

      check_shows_removal(fault, until_lacking, member, index, entry)
    }
    :unsupported_apply(member, index, none, _)
        | :unsupported_commit(member, index, :not_in_log) => {
      removed_at = latest(steps, member, step => step.before.log.size >= index) else return
      check_shows_removal(fault, steps, member, index, steps[removed_at - 1].before.log[index - 1])
    }
    else => {}
  }
}

// The member lacks the entry after these steps. If it ever had it, the evidence shows it getting
// it, and then the last event before which it had it.
fn check_shows_removal(fault: Fault, steps: [Step], member: Text, index: Int, entry: Entry) {
  removed_at = latest(steps, member, step => holds(step.before, index, entry)) else return
  expect cites(fault, removed_at)
  expect stored_at(fault, steps[..removed_at - 1], member, index, entry) is not none
}

// The last cited step that gave the member this entry. An install counts only if an append of the
// entry is cited before it.
fn stored_at(fault: Fault, steps: [Step], member: Text, index: Int, entry: Entry) -> Int? {
  for position, cited in reverse fault.evidence {
    step = steps.get(cited.number - 1) else continue
    if step.event == :append(member, index, entry) { return cited.number }
    is_brought = step.event is :install(installer, _)
      and installer == member
      and holds(step.after, index, entry)
      and step.before.log.first_items(index) != step.after.log[..index]
    has_origin = fault.evidence[..position].any(
      origin => origin.event == :append(origin.event.member(), index, entry)
    )
    if is_brought and has_origin { return cited.number }
  }

  none
}

// A member that is said not to lead may have led. If so, the evidence has its latest election, and
// the last event before which it led.
pub fn check_shows_lost_leadership(fault: Fault, steps: [Step]) {
  :unsupported_commit(member, _, :not_leader) = fault.violation else return
  elected_at = latest(steps, member, step => step.event is :elect(_, _)) else return
  ended_at = latest(steps, member, step => step.before.leads is not none) else panic("it led")
  expect cites(fault, elected_at) and cites(fault, ended_at)
}

// A member that votes twice may have had its first vote on disk. If that left the disk, and not by
// a save of its own, the evidence has such an event, and nothing that could only clear its memory.
pub fn check_shows_lost_vote(fault: Fault, steps: [Step]) {
  :double_vote(member, term, first, _) = fault.violation else return
  vote = TermState { term, vote: first }
  lost_at = latest(
    steps,
    member,
    step => step.before.saved == vote
      and step.after.saved != vote
      and step.event is not :save_vote(_, _, _),
  ) else return
  if lost_at < fault.evidence[0].number { return }

  between = fault.evidence[1..fault.evidence.size - 1]
  expect between.map(cited => cited.event) == [steps[lost_at - 1].event]
  expect between[0].number >= lost_at
}

// A conflict or a bad apply shows its member getting its entry. If the member has been without
// that entry since, the evidence has the event that brought it back, or a later crash.
pub fn check_shows_return(fault: Fault, steps: [Step]) {
  (index, entry) = match fault.violation {
    :conflicting_commit(index, _, entry) | :unsupported_apply(_, index, some(entry), _) =>
      (index, entry)
    else => return
  }

  member: Text = steps[steps.size - 1].event.member()
  stored = stored_at(fault, steps, member, index, entry) else panic("its origin is cited")
  returned_at = latest(steps, member, step => not holds(step.before, index, entry))
    else panic("a log starts empty")

  // An install's cut can take an entry that the snapshot then brings again.
  expect returned_at == stored
    or (returned_at < stored and steps[stored - 1].event is :install(_, _))
    or fault.evidence.any(
      cited => cited.number >= returned_at
        and (cited.event == :crash(member) or cited.event == :restart(member))
    )
}

// The number of the member's latest step of some kind.
fn latest(steps: [Step], member: Text, is_wanted: fn(Step) -> Bool) -> Int? {
  1 + try steps.find_last_where(step => step.event.member() == member and is_wanted(step))
}

fn holds(state: MemberState, index: Int, entry: Entry) -> Bool { state.log.get(index - 1) == entry }

fn holds_after(steps: [Step], member: Text, index: Int, entry: Entry) -> Bool {
  steps.last_where(step => step.event.member() == member) is some(step)
    and holds(step.after, index, entry)
}

fn cites(fault: Fault, number: Int) -> Bool { fault.evidence.any(cited => cited.number == number) }
