import logaudit { Entry, Event, InvalidEvent, Problem }
import ./helpers { abc, found, run, store, win, x }

fn y() -> Entry { Entry.command(1, "y") }

fn z() -> Entry { Entry.command(1, "z") }

fn w() -> Entry { Entry.command(2, "w") }

// Thirteen events, in which a commits x and y with b's help, and takes the snapshot s of them.
fn take_s() -> List<Event> {
  win("a", 1, "b")
    + store(["a", "b"], 1, x())
    + store(["a", "b"], 2, y())
    + [:commit("a", 2), :snapshot("a", "s", 2)]
}

fn check_refused(events: [Event], event: Event, problem: Problem) {
  var auditor = run(events)
  before = copy auditor
  expect auditor.record(event) fails invalid
    and invalid == InvalidEvent { number: events.size + 1, problem }
  expect auditor.member(event.member()) == before.member(event.member())
  expect auditor.faults == before.faults
}

test "a taking is a commit, and saves nothing" {
  events = take_s() + store(["b"], 3, z()) + [:append("a", 3, z())]
  auditor = run(events + [:snapshot("a", "t", 3)])
  expect auditor.committed(3) == z() and auditor.member("a").commit_index == 3
  expect auditor.member("a").saved_log == [x(), y()]
  expect found(events + [:snapshot("a", "t", 3)])
    == [(:unsupported_commit("a", 3, :no_majority(["b"], ["a"], abc())), [3, 16, 17])]
}

test "a follower may take a snapshot only of what is committed" {
  expect found(take_s() + [:snapshot("b", "t", 2)]).is_empty()
  expect found(take_s() + [:append("b", 3, z()), :snapshot("b", "t", 3)])
    == [(:unsupported_commit("b", 3, :not_leader), [14, 15])]
}

test "a taking of another entry than the committed one is a conflict" {
  expect found(take_s() + [:append("c", 1, w()), :snapshot("c", "t", 1)])
    == [(:conflicting_commit(1, x(), w()), [4, 12, 14, 15])]
}

test "a saved snapshot saves a log that has all of its entries" {
  events = take_s() + [:append("c", 1, x()), :save_snapshot("c", "s")]
  expect run(events).member("c").saved_log.is_empty()

  longer = events + [:append("c", 2, y()), :append("c", 3, z())]
  expect run(longer).member("c").saved_log.is_empty()
  expect run(longer + [:save_snapshot("c", "s"), :crash("c")]).member("c").log == [x(), y()]
}

test "a snapshot of what was saved already leaves the log on disk as it is" {
  events = take_s() + store(["b"], 3, z()) + [:truncate("b", 3), :save_snapshot("b", "s")]
  expect run(events).member("b").saved_log == [x(), y(), z()]
}

test "a compaction needs a snapshot that its own member has saved" {
  [fault] = run(take_s() + [:save_snapshot("b", "s"), :compact("a", 2)]).faults
    else panic("there is one fault")
  expect "{fault}" == """
    event 15: unsafe compaction: a compacted through index 2, but had saved no snapshot that reaches it
      13. a takes snapshot s through index 2
      15. a compacts through index 2
    """
}

test "a member may compact as far as its highest saved snapshot, even past its log" {
  events = take_s()
    + [:snapshot("a", "t", 1), :save_snapshot("c", "s"), :save_snapshot("c", "t"), :restart("c")]
  expect found(events + [:compact("c", each(0, 1, 2)), :compact("b", 0)]).is_empty()
  expect found(events + [:compact("c", 3)]) == [(:unsafe_compaction("c", 3), [18])]
}

test "a member still holds what it has compacted" {
  events = take_s() + [:save_snapshot("a", "s")]
  expect run(events + [:compact("a", 2)]).member("a") == run(events).member("a")
}

test "an event about a snapshot is refused if it can't have happened" {
  events = take_s() + [:append("b", 3, z()), :snapshot("b", "t", 3)]
  check_refused(events, :snapshot("b", "s", 1), :snapshot_name_reused)
  check_refused(events, :snapshot("c", "u", 1), :snapshot_past_end(0))
  check_refused(events, :snapshot("a", "u", 0), :index_too_low)
  check_refused(events, :save_snapshot("c", "u"), :unknown_snapshot)
  check_refused(events, :compact("a", -1), :index_too_low)
}

test "a member that is down does nothing with snapshots" {
  event = each(Event.snapshot("a", "t", 1), :save_snapshot("a", "s"), :compact("a", 0))
  check_refused(take_s() + [:crash("a")], event, :member_is_down)
}
