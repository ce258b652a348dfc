import logaudit { Entry, Event, Violation }
import ./helpers { commit_x, found, run, store, win, x, y }

fn conflicts(events: [Event]) -> List<(Violation, List<Int>)> {
  found(events).filter(((violation, _)) => violation is :conflicting_commit(_, _, _))
}

test "members may commit the same entry, any number of times" {
  events = commit_x() + [:commit("b", 1), :commit("a", 0), :restart("b"), :commit("b", 1)]
  expect found(events).is_empty()
  expect run(events).committed(1) == x()
  expect run(events).committed(each(0, 2)) is none
}

test "an entry conflicts if its term or its content differs" {
  other = each(Entry.command(2, "x"), Entry.command(1, "y"))
  events = commit_x() + [:append("c", 1, other), :commit("c", 1)]
  expect conflicts(events) == [(:conflicting_commit(1, x(), other), [4, 8, 9, 10])]
  expect run(events).committed(1) == x()
}

test "a conflict is reported even if neither commit had any support" {
  expect conflicts([
    :append("a", 1, x()),
    :commit("a", 1),
    :crash("a"),
    :append("b", 1, y()),
    :commit("b", 9),
  ]) == [(:conflicting_commit(1, x(), y()), [1, 2, 4, 5])]
}

test "a member can conflict with itself" {
  expect conflicts(commit_x() + [:append("a", 1, y()), :commit("a", 1)])
    == [(:conflicting_commit(1, x(), y()), [4, 8, 9, 10])]
}

test "an entry that a crash brings back is compared afresh" {
  events = store(["c"], 1, y())
    + commit_x()
    + [:append("c", 1, x()), :commit("c", 1), :restart("c"), :commit("c", 1)]
  expect conflicts(events) == [(:conflicting_commit(1, x(), y()), [1, 6, 10, 13, 14])]
}

test "a member that contradicts its own commit after a crash has that crash cited" {
  events = store(["a"], 1, x()) + [:append("a", 1, y()), :commit("a", 1), :restart("a")]
  expect conflicts(events + [:commit("a", 1)])
    == [(:conflicting_commit(1, y(), x()), [1, 3, 4, 5, 6])]
  expect found(events + [:apply("a", 1)]).last()
    == (:unsupported_apply("a", 1, x(), y()), [1, 3, 4, 5, 6])
}

test "each index that differs is reported, and not only the last" {
  var events = List<Event>()
  for index, command in ["p", "q", "r", "s"] {
    events.push(:append("a", index + 1, Entry.command(1, command)))
  }

  for index, command in ["P", "q", "R", "s"] {
    events.push(:append("b", index + 1, Entry.command(1, command)))
  }

  events.extend([:commit("a", 4), :commit("b", 4), :commit("b", 4)])
  expect conflicts(events).map(((_, evidence)) => evidence) == [[1, 5, 9, 10], [3, 7, 9, 10]]
}

test "a member that commits the same entries after a restart has only the first named again" {
  var events = List<Event>()
  for index in 1..=4 {
    events += store(["a"], index, x()) + store(["b"], index, y())
  }

  events += [:commit("a", 4), :commit("b", 3), :restart("b"), :commit("b", 4)]
  expect conflicts(events).map(((violation, evidence)) => (violation, evidence.last())) == [
    (:conflicting_commit(1, x(), y()), 18),
    (:conflicting_commit(2, x(), y()), 18),
    (:conflicting_commit(3, x(), y()), 18),
    (:conflicting_commit(1, x(), y()), 20),
    (:conflicting_commit(4, x(), y()), 20),
  ]
}

test "a follower's entry that came back has the restart cited, whoever committed first" {
  events = win("a", 1, "b")
    + store(["b"], 1, x())
    + win("c", 2, "a")
    + store(["c", "a"], 1, y())
    + [:commit("c", 1), :append("b", 1, y()), :commit("b", 1), :restart("b")]
  expect found(events + [:apply("b", 1)])
    == [(:unsupported_apply("b", 1, x(), y()), [4, 9, 13, 16, 17])]
  expect found(events + [:commit("b", 1)])
    == [(:conflicting_commit(1, y(), x()), [4, 9, 13, 16, 17])]
}
