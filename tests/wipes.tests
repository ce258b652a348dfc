import logaudit { Entry, Event, InvalidEvent, MemberState, Membership, TermState }
import ./helpers { abc, found, run, store, w, win, x, y }

// Ten events, in which a leads term 1, all three members store x, and a commits it.
fn share_x() -> List<Event> {
  win("a", 1, "b") + store(["a", "b", "c"], 1, x()) + [:commit("a", 1)]
}

// Two events, in which a member comes back with an empty disk.
fn replace_disk(member: Text) -> List<Event> { [:wipe(member), :restart(member)] }

fn blank() -> MemberState {
  MemberState {
    is_up: false,
    current: TermState { term: 0, vote: none },
    saved: TermState { term: 0, vote: none },
    log: [],
    saved_log: [],
    membership: abc(),
    leads: none,
    commit_index: 0,
    applied_index: 0,
  }
}

test "a wiped member catches up as a new one would, though it had committed what it held" {
  use_x: List<Event> = [:commit("c", 1), :apply("c", 1)]
  expect found(share_x() + use_x + replace_disk("c") + store(["c"], 1, x()) + use_x).is_empty()
}

test "a wiped member forgets its logs, its vote and its membership" {
  abd = Entry.membership(1, Membership.of(["a", "b", "d"]))
  auditor = run(share_x() + [:save_vote("b", 1, "a")] + store(["a", "b"], 2, abd) + [:wipe("b")])
  expect auditor.faults.is_empty() and auditor.member("b") == blank()
}

test "a leader, a member that is down and a new one can each be wiped, and restart with nothing" {
  member = each<Text>("a", "b", "d")
  events = share_x() + [:save_vote("a", 1, "a"), :apply("a", 1), :crash("b"), :wipe(member)]
  expect run(events).member(member) == blank()

  restarted = run(events + [:restart(member)])
  expect restarted.member(member) == MemberState { ..blank(), is_up: true }
  expect restarted.faults.is_empty()
}

test "what was saved before a wipe doesn't count toward a majority" {
  events = share_x() + store(["a", "b"], 2, y()) + [:wipe("b"), :commit("a", 2)]
  expect found(events)
    == [(:unsupported_commit("a", 2, :no_majority(["a"], [], abc())), [3, 11, 13, 15, 16])]
  expect "{run(events).faults[0]}".lines().has("  15. b is wiped")
}

test "a leader that lacks an entry has its wipe cited" {
  events = share_x() + replace_disk("b") + win("b", 2, "c")
  expect found(events) == [(:lost_entry("b", 1, x(), :missing_from_leader(2)), [4, 6, 10, 11, 15])]
  expect "{run(events).faults[0].violation}".ends_with("but b led term 2 without it")
}

test "a snapshot that was saved before a wipe has to be saved again" {
  events = share_x()
    + [:snapshot("a", "s", 1), :save_snapshot("a", "s")]
    + replace_disk("a")
    + [:install("a", "s")]
  expect run(events).member("a").log == [x()] and run(events).member("a").saved_log.is_empty()
  expect found(events + [:compact("a", 1)]) == [(:unsafe_compaction("a", 1), [11, 13, 15, 16])]
  expect found(events + [:save_snapshot("a", "s"), :compact("a", 1)]).is_empty()
}

test "an unsafe compaction cites the latest wipe, and a taking from before it" {
  events = share_x() + [:snapshot("a", "s", 1)] + replace_disk("a") + replace_disk("a")
  expect found(events + [:compact("a", 1)]) == [(:unsafe_compaction("a", 1), [11, 14, 16])]
}

test "a wipe ends a leadership" {
  events = share_x()
    + replace_disk("a")
    + store(["a"], 1, x())
    + store(["a", "b"], 2, y())
    + [:commit("a", 2)]
  expect found(events) == [(:unsupported_commit("a", 2, :not_leader), [3, 11, 15, 19])]
  expect "{run(events).faults[0].violation}".ends_with(
    "but it isn't a leader, and no leader had committed that"
  )
}

test "a wiped member is down, and the wipe that took its entry is the one that is cited" {
  events = share_x() + [:crash("c"), :wipe("c"), :wipe("c")]
  var auditor = run(events)
  expect auditor.record(:apply("c", 1)) fails InvalidEvent { number: 14, problem: :member_is_down }
  expect found(events + [:restart("c"), :apply("c", 1)])
    == [(:unsupported_apply("c", 1, none, x()), [4, 8, 10, 12, 15])]
}

test "a member that is down is refused in words that fit a wipe as well as a crash" {
  var auditor = run([each(Event.wipe("c"), :crash("c"))])
  expect auditor.record(:vote("c", 1, "c")) fails invalid
    and "{invalid}"
      == "event 2 is invalid: the member is down after a crash or a wipe, and hasn't restarted"
}

test "a member whose saved snapshot was wiped isn't told that it never saved one" {
  events = win("a", 1, "b")
    + store(["a", "b"], 1, x())
    + [:snapshot("a", "s", 1), :save_snapshot("a", "s")]
    + replace_disk("a")
  [fault] = run(events + [:compact("a", 1)]).faults else panic("there is one fault")
  expect "{fault}" == """
    event 12: unsafe compaction: a compacted through index 1, but has no saved snapshot that reaches it
      8. a takes snapshot s through index 1
      10. a is wiped
      12. a compacts through index 1
    """
}

test "no save waits through a wipe" {
  catch_up: List<Event> = [:install("d", "s"), :append("d", 2, y())]
  events = share_x()
    + [:snapshot("a", "s", 1)]
    + catch_up
    + [:save("d", 2)]
    + replace_disk("d")
    + catch_up
    + [:save_snapshot("d", "s")]
  expect run(events).member("d").saved_log == [x()]
}

test "an entry that was only on the disk doesn't come back" {
  events = store(["c"], 1, x()) + [:truncate("c", 1)] + replace_disk("c") + [:restart("c")]
  expect found(events + [:append("b", 1, y()), :apply("c", 1)])
    == [(:unsupported_apply("c", 1, none, none), [1, 3, 8])]
}

test "a wipe doesn't excuse a double vote, and is cited in place of any crash" {
  expect found(share_x() + replace_disk("b") + [:vote("b", 1, "c")])
    == [(:double_vote("b", 1, "a", "c"), [2, 11, 13])]
  expect found(share_x() + [:crash("b")] + replace_disk("b") + [:vote("b", 1, "c")])
    == [(:double_vote("b", 1, "a", "c"), [2, 12, 14])]
}

test "a double vote doesn't blame a restart that kept the vote, when a wipe took it" {
  events: List<Event> = [:vote("c", 1, "a"), :save_vote("c", 1, "a"), :restart("c")]
  expect found(events + replace_disk("c") + [:vote("c", 1, "b")])
    == [(:double_vote("c", 1, "a", "b"), [1, 4, 6])]
}

test "a double vote doesn't cite a wipe from before both votes" {
  expect found(replace_disk("c") + [:vote("c", 1, "a"), :restart("c"), :vote("c", 1, "b")])
    == [(:double_vote("c", 1, "a", "b"), [3, 4, 5])]
}

test "a wipe doesn't excuse a leader that was elected without an entry" {
  events = win("a", 1, "b") + store(["a", "b"], 1, x()) + win("c", 2, "b") + [:wipe("c")]
  expect found(events + [:commit("a", 1)])
    == [(:lost_entry("c", 1, x(), :missing_from_leader(2)), [4, 10, 12])]
}

test "a wipe doesn't hide a conflict with what the member had committed" {
  expect found(share_x() + replace_disk("a") + [:append("a", 1, w()), :commit("a", 1)])
    == [(:conflicting_commit(1, x(), w()), [4, 10, 13, 14])]
}

test "only the wipe that takes a committed entry's last copy is a loss" {
  events = share_x() + [:wipe("a"), :wipe("b")]
  expect found(events).is_empty()
  expect found(events + [:wipe("c"), :wipe("c")])
    == [(:lost_entry("c", 1, x(), :last_copy_wiped), [4, 8, 10, 13])]
  expect found(events + [:crash("c"), :wipe("c")])
    == [(:lost_entry("c", 1, x(), :last_copy_wiped), [4, 8, 10, 14])]
}

test "an unsaved copy excuses a wipe, and then it's the one that mustn't be lost" {
  events = share_x() + [:append("d", 1, x()), :wipe("a"), :wipe("b"), :wipe("c")]
  expect found(events).is_empty()
  expect found(events + [:crash("d")])
    == [(:lost_entry("d", 1, x(), :last_copy_crashed), [4, 10, 11, 15])]
}

test "a wipe may take the last copy of an uncommitted entry" {
  expect found(share_x() + store(["a"], 2, y()) + [:wipe("a")]).is_empty()
}

test "every disk may be replaced, if each member catches up before the next one's turn" {
  var events = share_x()
  for member in ["a", "b", "c"] { events += replace_disk(member) + store([member], 1, x()) }
  expect found(events).is_empty()
}

test "a saved snapshot is no copy until it's installed" {
  saved = share_x() + [:snapshot("a", "s", 1)] + replace_disk("b") + [:save_snapshot("b", "s")]
  wipes: List<Event> = [:wipe("c"), :wipe("a")]
  expect found(saved + wipes) == [(:lost_entry("a", 1, x(), :last_copy_wiped), [4, 10, 16])]
  expect found(saved + [:install("b", "s")] + wipes).is_empty()
}

test "a wiped leader may lead its old term again, but not a later one" {
  events = share_x() + replace_disk("a")
  expect found(events + [:elect("a", 1)]).is_empty()
  expect found(events + win("a", 2, "b"))
    == [(:lost_entry("a", 1, x(), :missing_from_leader(2)), [4, 10, 11, 15])]
}
