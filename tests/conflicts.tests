import logaudit { Entry, Event, Membership, Violation }
import ./helpers { abc, commit_x, found, run, store, w, win, x, y }

fn conflicts(events: [Event]) -> List<(Violation, List<Int>)> {
  found(events).filter(((violation, _)) => violation is :conflicting_commit(_, _, _))
}

test "members may commit the same entry, any number of times" {
  events = commit_x() + [:commit("b", 1), :commit("a", 0), :restart("b"), :commit("b", 1)]
  expect found(events).is_empty()
  expect run(events).committed(1) == x()
  expect run(events).committed(each(0, 2)) is none
}

test "an entry conflicts if its term or its content differs" {
  other = each(Entry.command(2, "x"), y())
  events = commit_x() + [:append("c", 1, other), :commit("c", 1)]
  expect conflicts(events) == [(:conflicting_commit(1, x(), other), [4, 8, 9, 10])]
  expect run(events).committed(1) == x()
}

test "a conflict is reported even if neither commit had any support" {
  expect conflicts([
    :append("a", 1, x()),
    :commit("a", 1),
    :crash("a"),
    :append("b", 1, w()),
    :commit("b", 9),
  ]) == [(:conflicting_commit(1, x(), w()), [1, 2, 4, 5])]
}

test "a member can conflict with itself" {
  expect conflicts(commit_x() + [:append("a", 1, w()), :commit("a", 1)])
    == [(:conflicting_commit(1, x(), w()), [4, 8, 9, 10])]
}

test "an entry that a crash brings back is compared afresh" {
  events = store(["c"], 1, w())
    + commit_x()
    + [:append("c", 1, x()), :commit("c", 1), :restart("c"), :commit("c", 1)]
  expect conflicts(events) == [(:conflicting_commit(1, x(), w()), [1, 6, 10, 13, 14])]
}

test "a member that contradicts its own commit after a crash has that crash cited" {
  events = store(["a"], 1, x()) + [:append("a", 1, w()), :commit("a", 1), :restart("a")]
  expect conflicts(events + [:commit("a", 1)])
    == [(:conflicting_commit(1, w(), x()), [1, 3, 4, 5, 6])]
  expect found(events + [:apply("a", 1)]).last()
    == (:unsupported_apply("a", 1, x(), w()), [1, 3, 4, 5, 6])
}

test "each index that differs is reported, and not only the last" {
  var events = List<Event>()
  for index, command in ["p", "q", "r", "s"] {
    events.push(:append("a", index + 1, Entry.command(1, command)))
  }

  for index, command in ["P", "q", "R", "s"] {
    events.push(:append("b", index + 1, Entry.command(1, command)))
  }

  events.extend([:commit("a", 4), :commit("b", 4), :commit("b", 4)])
  expect conflicts(events).map(((_, evidence)) => evidence) == [[1, 5, 9, 10], [3, 7, 9, 10]]
}

test "a member that commits the same entries after a restart has only the first named again" {
  var events = List<Event>()
  for index in 1..=4 {
    events += store(["a"], index, x()) + store(["b"], index, w())
  }

  events += [:commit("a", 4), :commit("b", 3), :restart("b"), :commit("b", 4)]
  expect conflicts(events).map(((violation, evidence)) => (violation, evidence.last())) == [
    (:conflicting_commit(1, x(), w()), 18),
    (:conflicting_commit(2, x(), w()), 18),
    (:conflicting_commit(3, x(), w()), 18),
    (:conflicting_commit(1, x(), w()), 20),
    (:conflicting_commit(4, x(), w()), 20),
  ]
}

test "a follower's entry that came back has the restart cited, whoever committed first" {
  events = win("a", 1, "b")
    + store(["b"], 1, x())
    + win("c", 2, "a")
    + store(["c", "a"], 1, w())
    + [:commit("c", 1), :append("b", 1, w()), :commit("b", 1), :restart("b")]
  expect found(events + [:apply("b", 1)])
    == [(:unsupported_apply("b", 1, x(), w()), [4, 9, 13, 16, 17])]
  expect found(events + [:commit("b", 1)])
    == [(:conflicting_commit(1, w(), x()), [4, 9, 13, 16, 17])]
}

fn x_at(index: Int) -> Entry { Entry.command(1, "x{index}") }

fn z_at(index: Int) -> Entry { Entry.command(0, "z{index}") }

// Sixteen events, in which a wins, and commits x1, x2 and x3 with b's help.
fn commit_three() -> List<Event> {
  var events = win("a", 1, "b")
  for index in 1..=3 { events += store(["a", "b"], index, x_at(index)) }
  events + [:commit("a", 3)]
}

// Four events, in which the outsider d appends z1, z2 and a third entry, and commits them.
fn commit_rivals(third: Entry) -> List<Event> {
  [:append("d", 1, z_at(1)), :append("d", 2, z_at(2)), :append("d", 3, third), :commit("d", 3)]
}

// The indexes of the conflicts that one event lists.
fn listed(events: [Event], at: Int) -> List<Int> {
  run(events).faults.filter_map(fault => {
    :conflicting_commit(index, _, _) = fault.violation else return none
    if fault.at == at { some(index) } else { none }
  })
}

test "a member that installs an old snapshot and then the latest repeats one conflict in each" {
  events = commit_rivals(z_at(3))
    + commit_three()
    + [:snapshot("a", "old", 1), :snapshot("a", "new", 3), :install("c", "new")]
    + [:wipe("c"), :restart("c"), :install("c", "old"), :install("c", "new")]
  expect listed(events, 23) == [1, 2, 3] and listed(events, 26) == [1]
  expect listed(events, 27) == [2]
  expect conflicts(events).last() == (:conflicting_commit(2, z_at(2), x_at(2)), [2, 4, 12, 22, 27])
}

test "a member that is sent the same losing entries again has only the first named again" {
  events = commit_three() + commit_rivals(z_at(3)) + [:restart("d")]
  expect listed(events, 20) == [1, 2, 3]
  expect listed(events + commit_rivals(z_at(3)), 25) == [1]
  expect listed(events + commit_rivals(Entry.command(0, "other")), 25) == [1, 3]
}

test "the first repeated conflict is listed even after a new one" {
  events = commit_three()
    + commit_rivals(z_at(3))
    + [:append("d", 1, Entry.command(0, "other"))]
    + commit_rivals(z_at(3))[1..]
  expect listed(events, 24) == [1, 2]
}

test "a losing entry is repeated even if its member has committed others there since" {
  other = Entry.command(0, "other")
  events = commit_three()
    + commit_rivals(z_at(3))
    + [:wipe("d"), :restart("d")]
    + commit_rivals(other)
    + [:restart("d")]
    + commit_rivals(z_at(3))
  expect listed(events, 31) == [1]
}

test "a losing membership is repeated whatever the order of its voters" {
  events =
    commit_three() + commit_rivals(Entry.membership(0, Membership.of(["a", "d"]))) + [:restart("d")]
  expect listed(events + commit_rivals(Entry.membership(0, Membership.of(["d", "a"]))), 25) == [1]
  expect listed(events + commit_rivals(Entry.membership(0, Membership.of(["d"]))), 25) == [1, 3]
}

test "a crash, a wipe and an election each find the first loss, however far past a conflict" {
  lost = each(3, 256, 257, 258, 600)
  var events = List<Event>()
  for index in 1..=700 {
    events.push(:append("a", index, x_at(index)))
    events.push(
      :append("b", index, if index == 1 or index == lost { z_at(index) } else { x_at(index) })
    )
  }

  // Only c has a's first entry, and only a has the one at `lost`.
  events += [:append("c", 1, x_at(1)), :commit("a", 700), :commit("b", 700)]
  ending = each(Event.crash("a"), :wipe("a"))
  expect found(events + [ending]).last()?.0 is some(:lost_entry("a", index, _, _)) and index == lost

  // The first commit at index 1 is of too late a term to be held against b.
  late = [Event.see_term("d", 9), :append("d", 1, x_at(1)), :commit("d", 1)]
  expect found(late + events + [:elect("b", 2)]).last()?.0
    == :lost_entry("b", lost, x_at(lost), :missing_from_leader(2))
}

test "a member's many losing memberships at one index aren't each compared with all the others" {
  var events = commit_three()
  for number in 0..60_000 {
    rival = Entry.membership(0, Membership.of(["a", "b", "n{number}"]))
    events.extend([:append("d", 1, rival), :commit("d", 1)])
  }

  expect conflicts(events).size == 60_000
}

test "only the first entry at an index is watched, even if the second had the majority" {
  events = win("a", 1, "b")
    + store(["a"], 1, x())
    + [:commit("a", 1)]
    + win("b", 2, "c")
    + store(["b", "c"], 1, w())
    + [:commit("b", 1), :truncate("b", 1), :wipe("c")]
  auditor = run(events)
  expect auditor.faults.map(fault => (fault.at, fault.violation)) == [
    (6, :unsupported_commit("a", 1, :no_majority(["a"], [], abc()))),
    (9, :lost_entry("b", 1, x(), :missing_from_leader(2))),
    (14, :conflicting_commit(1, x(), w())),
  ]

  expect auditor.committed(1) == x()
}
