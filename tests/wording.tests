import json
import logaudit { Entry, Event, Fault, InvalidEvent, Membership, Problem, Violation }
import ./helpers { abc, run, store, w, win, x }

test "a fault is printed with its evidence" {
  auditor = run([:vote("a", 1, "b"), :crash("a"), :restart("a"), :vote("a", 1, "c")])
  expect "{auditor.faults[0]}" == """
    event 4: double vote: a voted for both b and c in term 1
      1. a votes for b in term 1
      2. a crashes
      4. a votes for c in term 1
    """
}

test "a name with a line break is quoted, and doesn't split a line" {
  auditor = run([:vote("p\nq", 1, "a"), :vote("p\nq", 1, "b")])
  expect "{auditor.faults[0]}".lines() == [
    `event 2: double vote: "p\nq" voted for both a and b in term 1`,
    `  1. "p\nq" votes for a in term 1`,
    `  2. "p\nq" votes for b in term 1`,
  ]
}

test "any fault has one line, and one more for each event of its evidence" (fault: Fault) {
  expect "{fault}".bytes.filter(byte => byte < ' ') == List.filled(fault.evidence.size, u8('\n'))
}

// Each sentence that has a name outside a list, with this one in all of its places.
fn sentences(name: Text) -> List<Text> {
  events: List<Event> = [
    :see_term(name, 1),
    :vote(name, 1, name),
    :save_vote(name, 1, name),
    :save_vote(name, 1, none),
    :elect(name, 1),
    :append(name, 1, x()),
    :truncate(name, 1),
    :save(name, 1),
    :commit(name, 1),
    :apply(name, 1),
    :crash(name),
    :restart(name),
    :snapshot(name, name, 1),
    :install(name, name),
    :save_snapshot(name, name),
    :compact(name, 1),
    :wipe(name),
  ]

  violations: List<Violation> = [
    :double_vote(name, 1, name, name),
    :unsupported_election(name, 1, [], abc()),
    :two_leaders(1, name, name),
    :log_mismatch(name, name, 1, 1),
    :unsupported_commit(name, 1, :not_leader),
    :lost_entry(name, 1, x(), :truncated),
    :unsupported_apply(name, 1, none, none),
    :apply_out_of_order(name, 1, 1),
    :unsafe_compaction(name, 1),
  ]

  events.map(event => "{event}") + violations.map(violation => "{violation}")
}

test "a name with any character below a space is quoted as a command is" {
  name = "p{Char(u8(each(0..32)))}\"q"
  expect sentences(name) == sentences("NAME").map(text => text.replace("NAME", json.quote(name)))
}

test "any other name is printed as it is" {
  name = each<Text>("", "p q", `"p\nq"`, "é\u{7f}\u{85}\u{2028}")
  expect sentences(name) == sentences("NAME").map(text => text.replace("NAME", name))
}

test "a list of names has no line break either" {
  odd = Membership.joint(["p\nq"], ["p\rq"])
  reads(
    :unsupported_commit("a", 1, :no_majority(["p\nq"], ["p\rq"], odd)),
    `unsupported commit: a committed index 1, but it was saved by ["p\nq"], which isn't a majority `
      + `of ["p\nq"] joint with ["p\x0dq"] (it was unsaved on ["p\x0dq"])`,
  )
}

fn event_text(event: Event) -> Text { "{event}" }

test event_text {
  :see_term("a", 2)                         => "a sees term 2"
  :save_vote("a", 2, "b")                   => "a saves its vote for b in term 2"
  :save_vote("a", 2, none)                  => "a saves term 2, with no vote"
  :elect("a", 2)                            => "a becomes leader of term 2"
  :append("a", 3, Entry.command(2, "p\nq")) => `a appends "p\nq" of term 2 at index 3`
  :append("a", 3, Entry.membership(2, Membership.of(["a"]))) => `a appends the membership ["a"] of term 2 at index 3`
  :truncate("a", 3)                         => "a truncates from index 3"
  :save("a", 3)                             => "a saves through index 3"
  :commit("a", 3)                           => "a commits through index 3"
  :apply("a", 3)                            => "a applies index 3"
  :restart("a")                             => "a restarts"
  :snapshot("a", "s", 2)                    => "a takes snapshot s through index 2"
  :install("a", "s")                        => "a installs snapshot s"
  :save_snapshot("a", "s")                  => "a saves snapshot s"
  :compact("a", 2)                          => "a compacts through index 2"
  :wipe("c")                                => "c is wiped"
}

fn reads(violation: Violation, text: Str) { expect "{violation}" == text }

test "faults of elections and logs are put in words" {
  reads(
    :unsupported_election("a", 2, ["a"], abc()),
    `unsupported election: a leads term 2 with the votes of ["a"], `
      + `which isn't a majority of ["a", "b", "c"]`,
  )
  reads(:two_leaders(2, "a", "b"), "two leaders: a and b both led term 2")
  reads(
    :log_mismatch("a", "b", 3, 2),
    "log mismatch: a and b both have term 2 at index 3, but their logs differ by then",
  )
}

test "faults of commits are put in words" {
  reads(
    :conflicting_commit(3, x(), w()),
    `conflicting commit: both "x" of term 1 and "w" of term 2 were committed at index 3`,
  )

  start = "unsupported commit: a committed index 3, but "
  reads(
    :unsupported_commit("a", 3, :not_leader),
    start + "it isn't a leader, and no leader had committed that",
  )
  reads(
    :unsupported_commit("a", 3, :no_majority(["a"], [], abc())),
    start + `it was saved by ["a"], which isn't a majority of ["a", "b", "c"]`,
  )
  reads(
    :unsupported_commit("a", 3, :earlier_term(1, 2)),
    start + "that is from term 1, and no majority had saved an entry of term 2 that covers it",
  )
  reads(:unsupported_commit("a", 3, :not_in_log), start + "its log has no such entry")
}

test "an uncovered commit doesn't deny that a majority saved an entry of the leader's term" {
  events = win("a", 1, "b")
    + store(["a", "b"], 1, x())
    + win("a", 2, "b")
    + store(["a", "b"], 2, w())
    + [:append("a", 3, x()), :commit("a", 1)]
  [fault] = run(events).faults else panic("there is one fault")
  expect fault.evidence.map(cited => cited.number) == [4, 10, 16]
  expect "{fault}".lines()[0]
    == "event 16: unsupported commit: a committed index 1, but that is from term 1, "
      + "and no majority had saved an entry of term 2 that covers it"
}

test "faults of losses and applies are put in words" {
  start = `lost entry: "x" of term 1 was committed at index 3, but a `
  reads(:lost_entry("a", 3, x(), :truncated), start + "removed it")
  reads(
    :lost_entry("a", 3, x(), :last_copy_crashed),
    start + "crashed without saving the last copy",
  )
  reads(:lost_entry("a", 3, x(), :last_copy_wiped), start + "was wiped while it had the last copy")
  reads(:lost_entry("a", 3, x(), :missing_from_leader(2)), start + "led term 2 without it")

  reads(
    :unsupported_apply("a", 3, x(), none),
    `unsupported apply: a applied "x" of term 1 at index 3, where nothing is committed`,
  )
  reads(
    :unsupported_apply("a", 3, none, w()),
    `unsupported apply: a applied an entry that it lacks at index 3, where "w" of term 2 is committed`,
  )
  reads(:apply_out_of_order("a", 3, 4), "apply out of order: a applied index 3 after index 4")
}

fn refusal_text(problem: Problem) -> Text { "{InvalidEvent { number: 7, problem }}" }

test refusal_text {
  :member_is_down       => "event 7 is invalid: the member is down after a crash or a wipe, and hasn't restarted"
  :negative_term        => "event 7 is invalid: a term can't be negative"
  :index_too_low        => "event 7 is invalid: indexes start at 1"
  :append_leaves_gap(2) => "event 7 is invalid: the append leaves a gap, since the log ends at index 2"
  :save_past_end(2)     => "event 7 is invalid: the save goes past the log, which ends at index 2"
  :snapshot_past_end(2) => "event 7 is invalid: the snapshot goes past the log, which ends at index 2"
  :snapshot_name_reused => "event 7 is invalid: a snapshot of that name has already been taken"
  :unknown_snapshot     => "event 7 is invalid: no snapshot of that name has been taken"
}
