// Reads a fault as its user would, from the cited events alone, and says whether they show it. The
// model chooses its evidence by the auditor's rules, so it would share a mistake in those.

import logaudit { Entry, Event, Fault, Loss, Membership, Shortfall }
import ./helpers { abc, commit_x, run, store, w, win, x }

pub fn check_is_shown(fault: Fault, initial: Membership) {
  if not is_shown(fault, initial) { panic("the evidence doesn't show {fault}") }
}

// A fault that comes of counting a majority has to show whose majority it was.
pub fn check_shows_membership(fault: Fault, initial: Membership, in_force: Membership) {
  counter = match fault.violation {
    :unsupported_election(member, _, _, _) => member
    :unsupported_commit(member, _, :no_majority(_, _, _) | :earlier_term(_, _)) => member
    else => return
  }

  if not has_membership(fault.evidence.map(cited => cited.event), counter, initial, in_force) {
    panic("the evidence doesn't show the membership {in_force} behind {fault}")
  }
}

fn is_shown(fault: Fault, initial: Membership) -> Bool {
  cited = fault.evidence.map(cited => cited.event)
  cause = cited.last() else return false
  if fault.evidence.last()?.number != fault.at { return false }
  if cited.any(event => event is :install(_, name) and taking(cited, name) is none) { return false }
  match fault.violation {
    :double_vote(member, term, first, second) => first != second
      and cited.has(:vote(member, term, first))
      and cause == :vote(member, term, second)
    :unsupported_election(member, term, voters, membership) => cause == :elect(member, term)
      and voters.all(voter => cited.has(:vote(voter, term, member)))
      and has_membership(cited, member, initial, membership)
      and is_short(voters, membership)
    :two_leaders(term, first, second) =>
      first != second and cited.has(:elect(first, term)) and cause == :elect(second, term)
    :log_mismatch(member, other, index, term) => shows_mismatch(cited, member, other, index, term)
    :conflicting_commit(index, first, second) => first != second
      and has_commit(cited[..cited.size - 1], index, first)
      and ends_with_commit(cited, index, second)
    :unsupported_commit(member, index, shortfall) => cause is (:commit(committer, through)
        | :snapshot(committer, _, through))
      and committer == member
      and through >= index
      and shows_shortfall(cited, member, index, shortfall, initial)
    :lost_entry(member, index, entry, loss) =>
      has_commit(cited, index, entry) and shows_loss(cited, member, index, entry, loss)
    :unsupported_apply(member, index, applied, committed) => cause == :apply(member, index)
      and (applied is none or applied != committed)
      and (if applied is some(entry) { holds(cited, member, index, entry) } else { true })
      and (if committed is some(entry) { has_commit(cited, index, entry) } else { true })
    :apply_out_of_order(member, index, previous) => (index < previous
        or (index == previous and cause is :apply(_, _)))
      and as_applies(cited) == [:apply(member, previous), :apply(member, index)]
    :unsafe_compaction(member, through) => through > 0 and cause == :compact(member, through)
  }
}

// The position of a snapshot's taking, and its index.
fn taking(cited: [Event], name: Text) -> (Int, Int)? {
  for position, event in cited {
    if event is :snapshot(_, taken, through) and taken == name { return (position, through) }
  }

  none
}

// The entries that an event may have brought to an index. It has to be an install of a snapshot
// that reaches there, and was taken after someone appended them.
fn brought(cited: [Event], install: Event, index: Int) -> List<Entry> {
  :install(_, name) = install else return []
  (position, through) = taking(cited, name) else return []
  cited[..position].filter_map(
    event => if event is :append(_, at, entry) and at == index <= through {
      some(entry)
    } else {
      none
    }
  )
}

// The entries that the member is shown getting at an index.
fn received(cited: [Event], member: Text, index: Int) -> List<Entry> {
  var entries =
    cited.filter(event => event.member() == member).flat_map(event => brought(cited, event, index))
  if appended(cited, member, index) is some(entry) { entries.push(entry) }
  entries
}

// Reads each install as an apply of its snapshot's index, and leaves out the takings.
fn as_applies(cited: [Event]) -> List<Event> {
  cited.filter(event => event is not :snapshot(_, _, _)).map(event => {
    if event is :install(member, name) and taking(cited, name) is some((_, through)) {
      Event.apply(member, through)
    } else {
      event
    }
  })
}

fn shows_mismatch(cited: [Event], member: Text, other: Text, index: Int, term: Int) -> Bool {
  ours = appended(cited, member, index) else return false
  theirs = received(cited, other, index).filter(entry => entry.term == term)
  if member == other or ours.term != term or theirs.is_empty() { return false }
  if cited.last() != :append(member, index, ours) { return false }
  if theirs.any(entry => entry != ours) { return true }

  received(cited, member, index - 1).any(
    ours_before => received(cited, other, index - 1).any(entry => entry.term != ours_before.term)
  )
}

fn shows_shortfall(
  cited: [Event],
  member: Text,
  index: Int,
  shortfall: Shortfall,
  initial: Membership,
) -> Bool {
  is_elected = cited.any(event => event is :elect(leader, _) and leader == member)
  entry = appended(cited, member, index) else return shortfall is :not_in_log
  match shortfall {
    :not_leader => not leads(cited, member)
    :no_majority(saved_by, unsaved_by, membership) => is_elected
      and unsaved_by.all(name => appended(cited, name, index) == entry and not saved_by.has(name))
      and has_membership(cited, member, initial, membership)
      and is_short(saved_by, membership)
    :earlier_term(entry_term, leader_term) => entry.term == entry_term
      and entry_term != leader_term
      and cited.has(:elect(member, leader_term))
    :not_in_log => is_removed(cited, member, index)
  }
}

// After the member's last append at this index, an event of its own could have left nothing there.
fn is_removed(cited: [Event], member: Text, index: Int) -> Bool {
  for event in reverse cited.filter(event => event.member() == member) {
    match event {
      :append(_, at, _) if at <= index => return at < index
      :truncate(_, from) if from <= index => return true
      :crash(_) | :restart(_) | :install(_, _) | :wipe(_) => return true
      else => {}
    }
  }

  false
}

// The member was elected, and hasn't since crashed, been wiped or heard of a later term, as an
// install may tell it.
fn leads(cited: [Event], member: Text) -> Bool {
  var term: Int? = none
  for event in cited.filter(event => event.member() == member) {
    match event {
      :elect(_, won) => term = won
      :crash(_) | :restart(_) | :install(_, _) | :wipe(_) => term = none
      :see_term(_, heard)
          | :vote(_, heard, _)
          | :save_vote(_, heard, _)
          | :append(_, _, Entry { term: heard, .. }) => {
        if term is some(led) and heard > led { term = none }
      }
      else => {}
    }
  }

  term is not none
}

fn shows_loss(cited: [Event], member: Text, index: Int, entry: Entry, loss: Loss) -> Bool {
  cause = cited[cited.size - 1]
  had_it = cause.member() == member
    and (cited.has(:append(member, index, entry))
      or received(cited[..cited.size - 1], member, index).has(entry))
  match loss {
    :truncated => had_it and match cause {
      :truncate(_, from) => from <= index
      :append(_, from, other) => from < index or (from == index and other != entry)
      :install(_, _) => true
      else => false
    }
    :last_copy_crashed => had_it and cause is (:crash(_) | :restart(_))
    :last_copy_wiped => had_it and cause is :wipe(_)
    :missing_from_leader(term) => cause == :elect(member, term)
      or (cited.has(:elect(member, term)) and ends_with_commit(cited, index, entry))
  }
}

fn appended(cited: [Event], member: Text, index: Int) -> Entry? {
  for event in reverse cited {
    if event is :append(name, at, entry) and name == member and at == index { return entry }
  }

  none
}

// The member was given this entry, and then either didn't remove it, or crashed after it had. No
// crash undoes a wipe.
fn holds(cited: [Event], member: Text, index: Int, entry: Entry) -> Bool {
  var was_appended = false, is_held = false
  for event in cited.filter(event => event.member() == member) {
    if event is :append(_, at, new) and at <= index { is_held = at == index and new == entry }
    if brought(cited, event, index).has(entry) { is_held = true }
    if event is :truncate(_, from) and from <= index { is_held = false }
    if event is (:crash(_) | :restart(_)) { is_held = was_appended }
    if event is :wipe(_) {
      is_held = false
      was_appended = false
    }

    if is_held { was_appended = true }
  }

  is_held
}

// The last event commits this index, and its member was given this entry there.
fn ends_with_commit(cited: [Event], index: Int, entry: Entry) -> Bool {
  last = cited.last() else return false
  through = match last {
    :commit(_, through) | :snapshot(_, _, through) => through
    :install(_, name) => taking(cited, name)?.1 else 0
    else => 0
  }

  through >= index and holds(cited, last.member(), index, entry)
}

fn has_commit(cited: [Event], index: Int, entry: Entry) -> Bool {
  any size in 1..=cited.size { ends_with_commit(cited[..size], index, entry) }
}

fn has_membership(
  cited: [Event],
  member: Text,
  initial: Membership,
  membership: Membership,
) -> Bool {
  latest_membership(cited, member, initial) == membership
    or cited.any(
      event => event is :append(_, index, entry)
        and entry.content == :membership(membership)
        and cited.any(
          install => install.member() == member and brought(cited, install, index).has(entry)
        )
    )
}

fn latest_membership(cited: [Event], member: Text, initial: Membership) -> Membership {
  for event in reverse cited {
    if event is :append(name, _, entry) and name == member and entry.content is :membership(found) {
      return found
    }
  }

  initial
}

fn is_short(supporters: [Text], membership: Membership) -> Bool {
  2 * membership.voters.count(name => supporters.has(name)) <= membership.voters.size
    or (membership.outgoing.size > 0
      and 2 * membership.outgoing.count(name => supporters.has(name)) <= membership.outgoing.size)
}

// Without this, `is_shown` could accept anything.
test "a fault isn't shown once any of its events is left out" {
  four = Entry.membership(1, Membership.of(["a", "b", "c", "d"]))
  events = each(
    [Event.vote("a", 1, "a"), :vote("a", 1, "b")],
    [:append("a", 1, four)] + win("a", 1, "b"),
    win("a", 1, "b") + [:vote("c", 1, "c"), :elect("c", 1)],
    store(["a"], 1, x()) + store(["a"], 2, w()) + store(["b"], 1, w()) + store(["b"], 2, w()),
    commit_x() + [:append("c", 1, w()), :commit("c", 1)],
    commit_x()
      + store(["a"], 2, x())
      + [:append("b", 2, x()), :append("a", 3, four), :commit("a", 2)],
    win("a", 1, "b") + store(["a", "b"], 1, x()) + win("a", 2, "b") + [:commit("a", 1)],
    store(["a"], 1, x()) + [:append("a", 1, w()), :commit("a", 1), :restart("a"), :commit("a", 1)],
    commit_x() + [:truncate("b", 1)],
    commit_x() + [:wipe("a"), :wipe("b")],
    commit_x() + win("c", 2, "b"),
    commit_x() + [:append("c", 1, w()), :apply("c", 1)],
    commit_x() + [:apply("a", 1), :apply("a", 1)],
    commit_x() + [:snapshot("b", "s", 1), :install("c", "s"), :apply("c", 1)],
    store(["a"], 1, x()) + [:snapshot("a", "s", 1), :install("c", "s"), :truncate("c", 1)],
    commit_x() + [:append("c", 1, w()), :snapshot("c", "s", 1), :install("d", "s")],
    [:append("a", 1, four), :snapshot("a", "s", 1), :install("b", "s")] + win("b", 1, "a"),
  )
  fault = run(events).faults.last() else panic("the events have a fault")
  expect is_shown(fault, abc())
  for position in 0..fault.evidence.size {
    evidence = fault.evidence[..position] + fault.evidence[position + 1..]
    expect not is_shown(Fault { ..fault, evidence }, abc())
  }
}
