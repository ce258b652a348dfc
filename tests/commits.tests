import logaudit { Entry, Event, Membership }
import ./helpers { abc, commit_x, found, run, store, w, win, x }

test "a follower's unsaved copy doesn't count" {
  events = win("a", 1, "b") + store(["a"], 1, x()) + [:append("b", 1, x())]
  expect found(events + [:commit("a", 1)])
    == [(:unsupported_commit("a", 1, :no_majority(["a"], ["b"], abc())), [3, 4, 6, 7])]
  expect found(events + [:save("b", 1), :commit("a", 1)]).is_empty()
}

test "the leader's unsaved copy doesn't count, and isn't needed" {
  events = win("a", 1, "b") + [:append("a", 1, x())] + store(["b"], 1, x())
  expect found(events + [:commit("a", 1)])
    == [(:unsupported_commit("a", 1, :no_majority(["b"], ["a"], abc())), [3, 4, 7])]
  expect found(events + store(["c"], 1, x()) + [:commit("a", 1)]).is_empty()
}

test "a saved copy counts while its member is down, but not once it's truncated or replaced" {
  events = win("a", 1, "b") + store(["a", "b"], 1, x())
  expect found(events + [:crash("b"), :commit("a", 1)]).is_empty()
  removal = each(
    [Event.truncate("b", 1), :save("b", 0)],
    [:truncate("b", 1), :see_term("b", 1)],
    [:append("b", 1, w()), :save("b", 1)],
  )
  expect found(events + removal + [:commit("a", 1)])
    == [(:unsupported_commit("a", 1, :no_majority(["a"], [], abc())), [3, 4, 6, 8, 10])]
}

test "a save covers only the entries that it names" {
  events = win("a", 1, "b")
    + store(["a"], 1, x())
    + store(["a"], 2, x())
    + [:append("b", 1, x()), :append("b", 2, x()), :save("b", 1), :commit("a", 2)]
  expect found(events)
    == [(:unsupported_commit("a", 2, :no_majority(["a"], ["b"], abc())), [3, 6, 9, 11])]
}

test "a commit is counted under the leader's latest membership" {
  joint = Membership.joint(["a", "b", "c"], ["c", "d", "e"])
  change = Entry.membership(1, joint)
  events = win("a", 1, "b") + store(["a", "b", "d"], 1, change)
  expect found(events + [:commit("a", 1)])
    == [(:unsupported_commit("a", 1, :no_majority(["a", "b", "d"], [], joint)), [3, 4, 10])]
  expect found(events + store(["e"], 1, change) + [:commit("a", 1)]).is_empty()
}

test "a commit without a majority cites the membership in force, and no other" {
  four = Membership.of(["a", "b", "c", "d"])
  events = win("a", 1, "b")
    + store(["a", "b", "c"], 1, Entry.membership(1, abc()))
    + store(["a", "b", "c"], 2, Entry.membership(1, four))
    + store(["a", "b"], 3, x())
  expect found(events + [:commit("a", 3)])
    == [(:unsupported_commit("a", 3, :no_majority(["a", "b"], [], four)), [3, 10, 16, 20])]
}

test "a leader that has removed itself doesn't count" {
  rest = Membership.of(["b", "c"])
  expect found(
    win("a", 1, "b") + store(["a", "b"], 1, Entry.membership(1, rest)) + [:commit("a", 1)]
  ) == [(:unsupported_commit("a", 1, :no_majority(["a", "b"], [], rest)), [3, 4, 8])]
}

test "only a leader may be the first to commit an entry" {
  events = win("a", 1, "b") + store(["a", "b"], 1, x())
  expect found(events + [:commit("b", 1)]) == [(:unsupported_commit("b", 1, :not_leader), [6, 8])]
  expect found(events + [each(Event.restart("a"), :see_term("a", 2)), :commit("a", 1)])
    == [(:unsupported_commit("a", 1, :not_leader), [3, 4, 8, 9])]
}

test "an outdated leader may commit what a majority has saved, and go on appending" {
  events = win("a", 1, "b")
    + store(["a", "b"], 1, x())
    + win("b", 2, "c")
    + [:commit("a", 1)]
    + store(["a"], 2, x())
  expect found(events).is_empty()
  expect found(events + [:commit("a", 2)]) == [
    (:unsupported_commit("a", 2, :no_majority(["a"], [], abc())), [3, 12, 14]),
    (:lost_entry("b", 2, x(), :missing_from_leader(2)), [10, 12, 14]),
  ]
}

test "an entry of an earlier term needs one of the leader's own after it" {
  events = win("a", 1, "b") + store(["a", "b"], 1, x()) + win("a", 2, "b")
  expect found(events + [:commit("a", 1)])
    == [(:unsupported_commit("a", 1, :earlier_term(1, 2)), [4, 10, 11])]
  expect found(events + store(["a"], 2, w()) + [:commit("a", 1)])
    == [(:unsupported_commit("a", 1, :earlier_term(1, 2)), [4, 10, 13])]
  expect found(
    events + store(["a", "b"], 2, w()) + [:append("a", 3, w()), :commit("a", each(1, 2))]
  ).is_empty()
}

test "a commit of several entries of an earlier term names the first" {
  var events = commit_x()
  for index in 2..=4 { events += store(["a", "b"], index, x()) }
  expect found(events + win("a", 2, "b") + [:commit("a", 4)])
    == [(:unsupported_commit("a", 2, :earlier_term(1, 2)), [9, 23, 24])]
}

test "an entry of an earlier term is reported with the membership that left it uncovered" {
  four = Entry.membership(2, Membership.of(["a", "b", "c", "d"]))
  events = store(["a", "b", "c"], 1, x()) + win("a", 2, "b") + store(["a", "b"], 2, w())
  expect found(events + [:commit("a", 1)]).is_empty()
  expect found(events + [:append("a", 3, four), :commit("a", 1)])
    == [(:unsupported_commit("a", 1, :earlier_term(1, 2)), [1, 9, 14, 15])]
}

test "the leader's own entry covers an earlier one only if its log ends in its own term" {
  events = win("a", 2, "b") + store(["a", "b"], 1, x()) + store(["a", "b"], 2, w())
  expect found(events + [:commit("a", 1)]).is_empty()
  expect found(events + store(["a", "b"], 3, x()) + [:commit("a", 1)])
    == [(:unsupported_commit("a", 1, :earlier_term(1, 2)), [3, 4, 16])]
}

test "a commit past the end of the log is a fault" {
  expect found(commit_x() + [:commit("c", 1)]) == [(:unsupported_commit("c", 1, :not_in_log), [9])]
  expect found(commit_x() + [:commit("a", Int.max_value())])
    == [(:unsupported_commit("a", 2, :not_in_log), [9])]
}

test "a commit without a majority cites the truncation that took a saved copy" {
  events = win("a", 1, "b") + store(["a", "b"], 1, x()) + [:truncate("b", 1), :commit("a", 1)]
  expect found(events)
    == [(:unsupported_commit("a", 1, :no_majority(["a"], [], abc())), [3, 4, 6, 8, 9])]
}

test "a commit without a majority cites only a member's latest removal" {
  events = win("a", 1, "b")
    + store(["a"], 1, x())
    + [:append("b", 1, x()), :restart("b"), :append("b", 1, x()), :crash("b"), :restart("b")]
    + [:append("c", 1, x()), :commit("a", 1)]
  expect found(events)
    == [(:unsupported_commit("a", 1, :no_majority(["a"], ["c"], abc())), [3, 4, 8, 9, 11, 12])]
}

test "a commit without a majority cites removals from both groups, and none from outside them" {
  joint = Membership.joint(["a", "b"], ["a", "c"])
  events = win("a", 1, "b")
    + store(["a", "b", "c", "d"], 1, Entry.membership(1, joint))
    + [:truncate("b", 1), :truncate("c", 1), :truncate("d", 1), :commit("a", 1)]
  expect found(events)
    == [(:unsupported_commit("a", 1, :no_majority(["a"], [], joint)), [3, 4, 6, 8, 12, 13, 15])]
}

test "a commit by a former leader cites its election, and the first event that ended it" {
  ending = each(
    Event.see_term("a", 2),
    :vote("a", 2, "c"),
    :save_vote("a", 2, none),
    :append("a", 2, w()),
    :crash("a"),
    :restart("a"),
  )
  events = win("a", 1, "b") + store(["a", "b"], 1, x()) + [ending, :restart("a"), :commit("a", 1)]
  expect found(events) == [(:unsupported_commit("a", 1, :not_leader), [3, 4, 8, 10])]
}

test "a commit by a former leader cites only its latest election" {
  events = win("a", 1, "b")
    + store(["a", "b"], 1, x())
    + win("a", 2, "b")
    + [:see_term("a", 2), :see_term("a", 3), :see_term("a", 4), :commit("a", 1)]
  expect found(events) == [(:unsupported_commit("a", 1, :not_leader), [4, 10, 12, 14])]
}

test "a second election in one term and an unsafe change are no fault until they do harm" {
  alone = Entry.membership(1, Membership.of(["a"]))
  events =
    win("a", 1, "b") + [:restart("a"), :elect("a", 1)] + store(["a"], 1, alone) + [:commit("a", 1)]
  expect found(events).is_empty()
  expect found(events + win("b", 2, "c"))
    == [(:lost_entry("b", 1, alone, :missing_from_leader(2)), [6, 8, 11])]
}

test "a commit past the end of a log cites the latest removal at the first missing index" {
  events: List<Event> = [
    :append("c", 1, x()),
    :append("c", 2, x()),
    :truncate("c", 2),
    :truncate("c", 1),
  ]
  expect found(events + [:commit("c", each(1, 2, 3))])
    == [(:unsupported_commit("c", 1, :not_in_log), [1, 4, 5])]
}

test "an entry of a later term than the leader's needs a cover too" {
  events = win("a", 1, "b") + store(["a", "b"], 1, w()) + [:restart("a"), :elect("a", 1)]
  [fault] = run(events + [:commit("a", 1)]).faults else panic("there is one fault")
  expect fault.evidence.map(cited => cited.number) == [4, 9, 10]
  expect "{fault}".lines()[0]
    == "event 10: unsupported commit: a committed index 1, but that is from term 2, "
      + "and no majority had saved an entry of term 1 that covers it"
}
