import logaudit { Entry, Event, InvalidEvent, Membership, Problem }
import ./helpers { abc, found, run, store, w, win, x, y }

fn z() -> Entry { Entry.command(1, "z") }

// Thirteen events, in which a commits x and y with b's help, and takes the snapshot s of them.
fn take_s() -> List<Event> {
  win("a", 1, "b")
    + store(["a", "b"], 1, x())
    + store(["a", "b"], 2, y())
    + [:commit("a", 2), :snapshot("a", "s", 2)]
}

fn check_refused(events: [Event], event: Event, problem: Problem) {
  var auditor = run(events)
  before = copy auditor
  expect auditor.record(event) fails invalid
    and invalid == InvalidEvent { number: events.size + 1, problem }
  expect auditor.member(event.member()) == before.member(event.member())
  expect auditor.faults == before.faults
}

test "a taking is a commit, and saves nothing" {
  events = take_s() + store(["b"], 3, z()) + [:append("a", 3, z())]
  auditor = run(events + [:snapshot("a", "t", 3)])
  expect auditor.committed(3) == z() and auditor.member("a").commit_index == 3
  expect auditor.member("a").saved_log == [x(), y()]
  expect found(events + [:snapshot("a", "t", 3)])
    == [(:unsupported_commit("a", 3, :no_majority(["b"], ["a"], abc())), [3, 16, 17])]
}

test "a follower may take a snapshot only of what is committed" {
  expect found(take_s() + [:snapshot("b", "t", 2)]).is_empty()
  expect found(take_s() + [:append("b", 3, z()), :snapshot("b", "t", 3)])
    == [(:unsupported_commit("b", 3, :not_leader), [14, 15])]
}

test "a taking of another entry than the committed one is a conflict" {
  expect found(take_s() + [:append("c", 1, w()), :snapshot("c", "t", 1)])
    == [(:conflicting_commit(1, x(), w()), [4, 12, 14, 15])]
}

test "a saved snapshot saves a log that has all of its entries" {
  events = take_s() + [:append("c", 1, x()), :save_snapshot("c", "s")]
  expect run(events).member("c").saved_log.is_empty()

  longer = events + [:append("c", 2, y()), :append("c", 3, z())]
  expect run(longer).member("c").saved_log.is_empty()
  expect run(longer + [:save_snapshot("c", "s"), :crash("c")]).member("c").log == [x(), y()]
}

test "a snapshot of what was saved already leaves the log on disk as it is" {
  events = take_s() + store(["b"], 3, z()) + [:truncate("b", 3), :save_snapshot("b", "s")]
  expect run(events).member("b").saved_log == [x(), y(), z()]
}

test "a compaction needs a snapshot that its own member has saved" {
  [fault] = run(take_s() + [:save_snapshot("b", "s"), :compact("a", 2)]).faults
    else panic("there is one fault")
  expect "{fault}" == """
    event 15: unsafe compaction: a compacted through index 2, but has no saved snapshot that reaches it
      13. a takes snapshot s through index 2
      15. a compacts through index 2
    """
}

test "a member may compact as far as its highest saved snapshot, even past its log" {
  events = take_s()
    + [:snapshot("a", "t", 1), :save_snapshot("c", "s"), :save_snapshot("c", "t"), :restart("c")]
  expect found(events + [:compact("c", each(0, 1, 2)), :compact("b", 0)]).is_empty()
  expect found(events + [:compact("c", 3)]) == [(:unsafe_compaction("c", 3), [18])]
}

test "a member still holds what it has compacted" {
  events = take_s() + [:save_snapshot("a", "s")]
  expect run(events + [:compact("a", 2)]).member("a") == run(events).member("a")
}

test "a member catches up by a snapshot, and loads it again after a restart" {
  auditor = run(
    take_s()
      + [:save_snapshot("a", "s"), :compact("a", 2), :save_snapshot("c", "s"), :install("c", "s")]
      + store(["a", "c"], 3, z())
      + [:commit("a", 3), :restart("c"), :install("c", "s"), :apply("c", 3)]
  )
  state = auditor.member("c")
  expect auditor.faults.is_empty()
  expect state.log == [x(), y(), z()] and state.saved_log == state.log
  expect state.commit_index == 2 and state.applied_index == 3
}

test "a snapshot stands for its entries, whatever happens to its taker" {
  events = take_s() + [:truncate("a", 1), :append("a", 1, w()), :crash("a"), :install("c", "s")]
  expect run(events).member("c").log == [x(), y()]
}

test "a crash takes what an unsaved snapshot brought, and the evidence shows it" {
  events = take_s() + [:install("c", "s"), :restart("c"), :apply("c", 2), :commit("c", 1)]
  expect found(events) == [
    (:unsupported_apply("c", 2, none, y()), [8, 12, 13, 14, 15, 16]),
    (:unsupported_commit("c", 1, :not_in_log), [4, 13, 14, 15, 17]),
  ]
}

test "an install may repeat the applied index, but not go below it" {
  events = take_s()
    + store(["a", "b"], 3, z())
    + [:commit("a", 3), :install("b", "s"), :apply("b", 3), :install("b", "s")]
  expect found(events) == [(:apply_out_of_order("b", 2, 3), [13, 20, 21])]
  state = run(events).member("b")
  expect state.log == [x(), y(), z()] and state.saved_log == state.log and state.applied_index == 3

  expect found(take_s() + [:apply("b", 2), :install("b", "s"), :install("b", "s"), :apply("b", 2)])
    == [(:apply_out_of_order("b", 2, 2), [13, 16, 17])]
}

test "a snapshot brings its memberships" {
  abd = Membership.of(["a", "b", "d"])
  events = take_s()
    + store(["a", "b"], 3, Entry.membership(1, abd))
    + [:commit("a", 3), :snapshot("a", "t", 3), :install("c", "t")]
    + win("c", 2, "b")
  expect found(events)
    == [(:unsupported_election("c", 2, ["c", "b"], abd), [14, 19, 20, 21, 22, 23])]
}

test "an install's cut is judged as an overwrite, and then its commit" {
  events = take_s() + [:append("c", 1, w()), :snapshot("c", "t", 1), :install("b", "t")]
  expect found(events) == [
    (:conflicting_commit(1, x(), w()), [4, 12, 14, 15]),
    (:lost_entry("b", 1, x(), :truncated), [4, 6, 12, 15, 16]),
    (:conflicting_commit(1, x(), w()), [4, 12, 14, 15, 16]),
  ]

  state = run(events).member("b")
  expect state.log == [w()] and state.saved_log == [x(), y()] and state.current.term == 2
}

test "a brought copy is traced to its append through any number of snapshots" {
  events = take_s()
    + [:install("c", "s"), :snapshot("c", "t", 2), :install("d", "t"), :snapshot("d", "u", 2)]
    + [:install("e", "u"), :restart("e"), :commit("e", 1)]
  expect found(events) == [(:unsupported_commit("e", 1, :not_in_log), [4, 17, 18, 19, 20])]
}

test "an unsafe compaction cites an install, if that came last" {
  expect found(take_s() + [:install("c", "s"), :restart("c"), :compact("c", 1)])
    == [(:unsafe_compaction("c", 1), [13, 14, 16])]
}

test "a member that installs losing entries again has only the first conflict named again" {
  rival = take_s() + [:append("c", 1, w()), :append("c", 2, w()), :snapshot("c", "t", 2)]
  faults = found(rival + [:install("d", "t"), :restart("d"), :install("d", "t")])
  expect faults.map(((violation, cited)) => (violation, cited.max() else 0))[2..] == [
    (:conflicting_commit(1, x(), w()), 17),
    (:conflicting_commit(2, y(), w()), 17),
    (:conflicting_commit(1, x(), w()), 19),
  ]
}

test "an event about a snapshot is refused if it can't have happened" {
  events = take_s() + [:append("b", 3, z()), :snapshot("b", "t", 3)]
  check_refused(events, :snapshot("b", "s", 1), :snapshot_name_reused)
  check_refused(events, :snapshot("c", "u", 1), :snapshot_past_end(0))
  check_refused(events, :snapshot("a", "u", 0), :index_too_low)
  check_refused(events, :install("c", "u"), :unknown_snapshot)
  check_refused(events, :save_snapshot("c", "u"), :unknown_snapshot)
  check_refused(events, :compact("a", -1), :index_too_low)
}

test "a member that is down does nothing with snapshots" {
  event = each(
    Event.snapshot("a", "t", 1),
    :install("a", "s"),
    :save_snapshot("a", "s"),
    :compact("a", 0),
  )
  check_refused(take_s() + [:crash("a")], event, :member_is_down)
}

// Five more events, in which a stores z, and so does c, after an install that it hasn't saved.
fn wait_for_s() -> List<Event> { take_s() + [:install("c", "s")] + store(["a", "c"], 3, z()) }

test "an entry after unsaved brought ones doesn't count until a snapshot saves those" {
  expect found(wait_for_s() + [:commit("a", 3)])
    == [(:unsupported_commit("a", 3, :no_majority(["a"], ["c"], abc())), [3, 13, 14, 15, 17, 19])]
  expect found(wait_for_s() + [:save_snapshot("c", "s"), :commit("a", 3)]).is_empty()
}

test "an unsaved copy cites no install if no save of it is waiting" {
  events = take_s() + [:install("c", "s"), :save("c", 2)] + store(["a"], 3, z())
  expect found(events + [:append("c", 3, z()), :commit("a", 3)])
    == [(:unsupported_commit("a", 3, :no_majority(["a"], ["c"], abc())), [3, 16, 18, 19])]
}

test "a last copy that is lost while its save waits cites the install that held it up" {
  events = wait_for_s() + [:commit("a", 3), :truncate("a", 3), :crash("c")]
  expect found(events).last()
    == (:lost_entry("c", 3, z(), :last_copy_crashed), [13, 14, 15, 17, 19, 21])
}

test "a save that reaches unsaved brought entries saves those before them, and the cut" {
  events = take_s() + [:append("c", 1, x()), :install("c", "s"), :save("c", 2)]
  expect run(events).member("c").saved_log == [x()]

  stale = take_s() + store(["c"], 1, Entry.command(0, "v")) + [:install("c", "s")]
  expect run(stale).member("c").saved_log.size == 1
  expect run(stale + [:save("c", 2)]).member("c").saved_log.is_empty()
}

test "a waiting save doesn't cover an entry that was removed since, or outlast a crash" {
  again: List<Event> = each([Event.truncate("c", 3)], [:restart("c"), :install("c", "s")])
  events = wait_for_s() + again + [:append("c", 3, z()), :save_snapshot("c", "s")]
  expect run(events).member("c").saved_log == [x(), y()]
}

test "a waiting save goes on as far as the next unsaved brought entry" {
  events = wait_for_s()
    + store(["b"], 3, z())
    + store(["a", "b"], 4, x())
    + [:snapshot("a", "t", 4), :install("c", "t")]
    + store(["c"], 5, y())
    + [:save_snapshot("c", "s")]
  expect run(events).member("c").saved_log == [x(), y(), z()]
  expect run(events + [:save_snapshot("c", "t")]).member("c").saved_log == [x(), y(), z(), x(), y()]
}

test "any saved snapshot of brought entries saves them, as far as it goes" {
  events = wait_for_s() + [:snapshot("c", "t", 1), :snapshot("b", "u", 2)]
  expect run(events + [:save_snapshot("c", "t")]).member("c").saved_log == [x()]
  expect run(events + [:save_snapshot("c", "u")]).member("c").saved_log == [x(), y(), z()]
}

test "a save that waits is reported with its install, unless c saves the snapshot in time" {
  events = win("a", 1, "b")
    + store(["a", "b"], 1, Entry.command(1, "pay ann"))
    + [:snapshot("a", "s", 1), :save_snapshot("a", "s"), :compact("a", 1), :install("c", "s")]
    + store(["a", "c"], 2, Entry.command(1, "pay bob"))
    + [:commit("a", 2)]
  [fault] = run(events).faults else panic("there is one fault")
  expect "{fault}" == """
    event 16: unsupported commit: a committed index 2, but it was saved by ["a"], which isn't a majority of ["a", "b", "c"] (it was unsaved on ["c"])
      3. a becomes leader of term 1
      8. a takes snapshot s through index 1
      11. c installs snapshot s
      12. a appends "pay bob" of term 1 at index 2
      14. c appends "pay bob" of term 1 at index 2
      16. a commits through index 2
    """

  at = each(8..16)
  expect found(events[..at] + [:save_snapshot("c", "s")] + events[at..]).is_empty()
}

test "a brought entry that is stored again still needs a snapshot to save it" {
  events = win("a", 1, "b")
    + store(["a", "b"], 1, x())
    + [:snapshot("a", "s", 1), :install("c", "s")]
    + store(["c"], 1, x())
  unsaved = run(events + [:restart("c")])
  expect unsaved.faults.is_empty()
  expect unsaved.member("c").log.is_empty() and unsaved.member("c").saved_log.is_empty()

  saved = run(events + [:save_snapshot("c", "s"), :restart("c")])
  expect saved.faults.is_empty()
  expect saved.member("c").log == [x()] and saved.member("c").saved_log == [x()]
}
