import logaudit { Entry, Event, Membership }
import ./helpers { abc, commit_x, found, run, store, w, win, x, y }

test "uncommitted entries may be overwritten or truncated, even if a majority saved them" {
  events = win("a", 1, "b") + store(["a", "b"], 1, x())
  expect found(events + store(["a", "b"], 1, w())).is_empty()
  expect found(events + [:truncate("a", 1), :truncate("b", 1), :truncate("c", Int.max_value())])
    .is_empty()
  expect found(commit_x() + store(["a"], 2, x()) + [:truncate("a", 2)]).is_empty()
}

test "a member may not truncate or overwrite a committed entry" {
  removal = each(Event.truncate("b", 1), :append("b", 1, w()))
  expect found(commit_x() + [removal]) == [(:lost_entry("b", 1, x(), :truncated), [4, 6, 8, 9])]
  expect found(commit_x() + [:restart("b"), removal])
    == [(:lost_entry("b", 1, x(), :truncated), [4, 6, 8, 10])]
  expect found(commit_x() + [:append("b", 1, x())]).is_empty()
}

test "a different entry at a committed index may be overwritten" {
  expect found(store(["c"], 1, Entry.command(0, "old")) + commit_x() + store(["c"], 1, x()))
    .is_empty()
}

// Member e holds x from term 1, d leads term 2 without it, and a commits it in term 3.
fn commit_behind_e() -> List<Event> {
  five = Entry.membership(0, Membership.of(["a", "b", "c", "d", "e"]))
  store(["a", "b", "c", "d", "e"], 1, five)
    + [:vote("e", 1, "a")]
    + win("a", 1, "b")
    + store(["a", "e"], 2, x())
    + [:vote("c", 2, "d")]
    + win("d", 2, "b")
    + store(["d"], 2, w())
    + [:vote("c", 3, "a")]
    + win("a", 3, "b")
    + store(["b", "c"], 2, x())
    + store(["a", "b", "c"], 3, Entry.command(3, "z"))
    + [:commit("a", 3)]
}

test "a member that is behind the commit may still obey an outdated leader" {
  expect found(commit_behind_e() + [:append("e", 2, w())]).is_empty()
  informed = each(Event.see_term("e", 3), :commit("e", 2))
  expect found(commit_behind_e() + [informed, :append("e", 2, w())])
      .map(((violation, _)) => violation)
    == [:lost_entry("e", 2, x(), :truncated)]
}

// A correct follower can hear of a commit, and crash before it has saved that leader's term.
test "a member that forgot the commit in a crash may obey an outdated leader again" {
  informed = commit_behind_e() + [:see_term("e", 3), :commit("e", 2)]
  obeys: List<Event> = [:restart("e"), :append("e", 2, w())]
  expect found(informed + obeys).is_empty()
  expect found(informed + [:save_vote("e", 3, none)] + obeys).map(((violation, _)) => violation)
    == [:lost_entry("e", 2, x(), :truncated)]
}

test "nobody may truncate the last copy" {
  events =
    store(["b"], 1, x()) + [:append("a", 1, x()), :see_term("a", 2), :commit("a", 1), :crash("a")]
  expect found(events + [:truncate("b", 1)])[1..]
    == [(:lost_entry("b", 1, x(), :truncated), [1, 3, 5, 7])]
}

test "a crash loses an entry only if it takes the last copy" {
  expect found(commit_x() + [:append("c", 1, x()), :crash("a"), :crash("b"), :crash("c")])
    .is_empty()

  hasty = win("a", 1, "b") + [:append("a", 1, x()), :append("b", 1, x()), :commit("a", 1)]
  expect found(hasty + [:crash("a"), each(Event.crash("b"), :restart("b"))]) == [
    (:unsupported_commit("a", 1, :no_majority([], ["a", "b"], abc())), [3, 4, 5, 6]),
    (:lost_entry("b", 1, x(), :last_copy_crashed), [4, 5, 6, 8]),
  ]
}

test "a crash doesn't lose an entry that is still on the disk" {
  events = store(["a"], 1, x()) + [:truncate("a", 1), :append("a", 1, x()), :commit("a", 1)]
  expect found(events + [:crash("a")]) == found(events)
}

test "a new leader needs what earlier terms committed" {
  expect found(commit_x() + win("b", 2, "c")).is_empty()
  expect found(commit_x() + win("c", 2, "b"))
    == [(:lost_entry("c", 1, x(), :missing_from_leader(2)), [4, 8, 11])]
}

test "a leader elected by late votes doesn't need what later terms committed" {
  events =
    [Event.vote("c", 1, "c"), :vote("b", 1, "c")] + win("a", 2, "b") + store(["a", "b"], 1, w())
  expect found(events + [:commit("a", 1), :elect("c", 1)]).is_empty()
}

test "an outdated leader may not commit what a later leader lacks" {
  expect found(win("a", 1, "b") + win("c", 2, "b") + store(["a", "b"], 1, x()) + [:commit("a", 1)])
    == [(:lost_entry("c", 1, x(), :missing_from_leader(2)), [6, 7, 11])]
}

// Six events, in which a wins term 1, and then c wins term 2 with an empty log.
fn a_is_outdated() -> List<Event> { win("a", 1, "b") + win("c", 2, "b") }

test "a later leader that lacked the entry is reported after it has crashed or stepped down" {
  moved_on = each(Event.crash("c"), :see_term("c", 3))
  events = a_is_outdated() + [moved_on] + store(["a", "b"], 1, x()) + [:commit("a", 1)]
  expect found(events) == [(:lost_entry("c", 1, x(), :missing_from_leader(2)), [6, 8, 12])]
  expect "{run(events).faults[0]}".lines()[0]
    == `event 12: lost entry: "x" of term 1 was committed at index 1, but c led term 2 without it`
}

test "a later leader that lacked the entry is reported after it has been given it" {
  events = a_is_outdated() + store(["a", "b"], 1, x()) + [:append("c", 1, x()), :commit("a", 1)]
  expect found(events) == [(:lost_entry("c", 1, x(), :missing_from_leader(2)), [6, 7, 12])]
}

test "a member is reported once, for its most recent election that lacked the entry" {
  events = a_is_outdated()
    + [:restart("c")]
    + win("c", 3, "b")
    + [:crash("c")]
    + store(["a", "b"], 1, x())
    + [:commit("a", 1)]
  expect found(events) == [(:lost_entry("c", 1, x(), :missing_from_leader(3)), [10, 12, 16])]
}

test "a later leader is reported at the first index that it lacked" {
  events = win("a", 1, "b")
    + store(["a", "b"], 1, x())
    + win("b", 2, "c")
    + [:see_term("b", 3)]
    + store(["a"], 2, y())
    + [:append("c", 1, x())]
    + store(["c"], 2, y())
    + [:commit("a", 2)]
  expect found(events) == [(:lost_entry("b", 2, y(), :missing_from_leader(2)), [10, 12, 17])]
}

test "a later leader that had the entry, even unsaved, needs it only while it still leads" {
  events = win("a", 1, "b") + store(["a", "c"], 1, x()) + [:append("b", 1, x())] + win("b", 2, "c")
  expect found(events + [:restart("b"), :commit("a", 1)]).is_empty()
  expect found(events + [:truncate("b", 1), :commit("a", 1)])
    == [(:lost_entry("b", 1, x(), :missing_from_leader(2)), [4, 8, 11, 12, 13])]
}

test "a member's most recent election may be of a lower term, or fail at a higher index" {
  events = win("a", 1, "b")
    + win("c", 3, "b")
    + [:append("c", 1, x())]
    + win("c", 2, "b")
    + store(["a", "b"], 1, x())
    + store(["a", "b"], 2, y())
    + [:crash("c")]
  expect found(events + [:commit("a", 2)])
    == [(:lost_entry("c", 2, y(), :missing_from_leader(2)), [10, 15, 20])]
  expect found(events + [:commit("a", 1), :commit("a", 2), :commit("b", 2)]) == [
    (:lost_entry("c", 1, x(), :missing_from_leader(3)), [6, 11, 20]),
    (:lost_entry("c", 2, y(), :missing_from_leader(2)), [10, 15, 21]),
  ]
}

test "a leader's missing entry cites the restart that took it before the election" {
  events = win("a", 1, "b")
    + store(["a", "b"], 1, x())
    + [:append("c", 1, x()), :commit("a", 1), :restart("c")]
    + win("c", 2, "b")
  expect found(events) == [(:lost_entry("c", 1, x(), :missing_from_leader(2)), [4, 8, 9, 10, 13])]
}

test "a leader that had never held the entry when elected has no removal cited" {
  events = a_is_outdated()
    + [:append("c", 1, x()), each(Event.restart("c"), :truncate("c", 1))]
    + store(["a", "b"], 1, x())
    + [:commit("a", 1)]
  expect found(events) == [(:lost_entry("c", 1, x(), :missing_from_leader(2)), [6, 9, 13])]
}

test "a copy that is removed both before and after an election has the first removal cited" {
  events = win("a", 1, "b")
    + store(["a", "b", "c"], 1, x())
    + [:truncate("c", 1)]
    + win("c", 2, "b")
    + [:restart("c"), :truncate("c", 1), :commit("a", 1)]
  expect found(events) == [(:lost_entry("c", 1, x(), :missing_from_leader(2)), [4, 8, 10, 13, 16])]
}

test "only an index's first commit is held against a later leader" {
  z = Entry.command(3, "z")
  events =
    a_is_outdated() + store(["a", "b", "c"], 1, x()) + win("b", 3, "c") + store(["b", "c"], 2, z)
  expect found(events + [:commit("b", 2), :commit("a", 1)]).is_empty()
  expect found(events + [:commit("a", 1), :commit("b", 2)])
    == [(:lost_entry("c", 1, x(), :missing_from_leader(2)), [6, 7, 20])]
}

test "a member that has been removed may not truncate a committed entry" {
  events = commit_x()
    + store(["a", "c"], 1, x())
    + store(["a", "c"], 2, Entry.membership(1, Membership.of(["a", "c"])))
    + [:commit("a", 2)]
  expect found(events).is_empty()
  expect found(events + [:truncate("b", 1)])
    == [(:lost_entry("b", 1, x(), :truncated), [4, 6, 8, 18])]
}

test "a leader that gets its missing entry back and commits it has the crash cited" {
  removal = each(Event.truncate("c", 1), :append("c", 1, w()))
  events = store(["c"], 1, x()) + [removal] + win("c", 2, "b") + [:restart("c"), :commit("c", 1)]
  expect found(events).last()
    == (:lost_entry("c", 1, x(), :missing_from_leader(2)), [1, 3, 6, 7, 8])
}
