import json
import logaudit { Entry, Event, Fault, InvalidEvent, InvalidTrace, Membership, audit }
import ./helpers { abc, commit_x, found, run, store, w, win, x }

test "an empty trace and a correct one have no faults" {
  expect audit(abc(), []).is_empty()
  expect audit(abc(), commit_x()).is_empty()
}

test "an invalid event doesn't hide the faults before it" {
  trace: List<Event> = [:vote("a", 1, "a"), :vote("a", 1, "b"), :save("a", 1)]
  expect audit(abc(), trace) fails InvalidTrace {
    invalid: InvalidEvent { number: 3, problem: :save_past_end(0) },
    faults: [Fault { at: 2, .. }],
  }
}

test "a conflict is reported after thousands of other faults, even if an invalid event follows" {
  noise = List.filled(5000, Event.apply("c", 1))
  trace = commit_x() + noise + [:append("c", 1, w()), :commit("c", 1)]
  faults = audit(abc(), trace)
  expect faults.size == 10_000 and faults == run(trace).faults
  expect faults.last()?.violation == :conflicting_commit(1, x(), w())

  kept = audit(abc(), trace + [:save("c", 2)]) catch stopped { stopped.faults }
  expect kept == faults
}

test "a trace can be read from JSON" {
  text = `
    [
      {"save_vote": ["a", 1, null]},
      {"append": ["a", 1, {"term": 1, "content": {"command": "x"}}]},
      {"append": ["a", 2, {"term": 1, "content": {"membership": {"voters": ["b", "a"]}}}]},
      {"snapshot": ["a", "s", 2]},
      {"install": ["c", "s"]},
      {"save_snapshot": ["c", "s"]},
      {"compact": ["a", 2]},
      {"crash": "a"},
      {"wipe": "c"}
    ]
    `

  expect json.decode_strict<List<Event>>(text) == [
    :save_vote("a", 1, none),
    :append("a", 1, Entry.command(1, "x")),
    :append("a", 2, Entry.membership(1, Membership.of(["a", "b"]))),
    :snapshot("a", "s", 2),
    :install("c", "s"),
    :save_snapshot("c", "s"),
    :compact("a", 2),
    :crash("a"),
    :wipe("c"),
  ]
}

test "a joint membership can be read from JSON, and an election needs both of its groups" {
  change = json.decode_strict<Event>(
    `{"append": ["a", 1, {"term": 0, "content": {"membership": `
      + `{"voters": ["c", "d", "e"], "outgoing": ["a", "b", "c"]}}}]}`
  )
  [fault] = audit(abc(), [change] + win("a", 1, "b")) else panic("there is one fault")
  expect fault.evidence.map(cited => cited.number) == [1, 2, 3, 4]
  expect "{fault}".lines()[0]
    == `event 4: unsupported election: a leads term 1 with the votes of ["a", "b"], `
      + `which isn't a majority of ["a", "b", "c"] joint with ["c", "d", "e"]`
}

test "an invalid trace says where it stopped" {
  stopped = InvalidTrace {
    invalid: InvalidEvent { number: 3, problem: :negative_term },
    faults: [],
  }

  expect "{stopped}" == "event 3 is invalid: a term can't be negative (after 0 faults)"
}

test "the most extreme numbers are audited or refused, and never panic" {
  n = each(Int.min_value(), -1, 0, Int.max_value())
  event = each(
    Event.see_term("a", n),
    :vote("a", n, "b"),
    :save_vote("a", n, "b"),
    :elect("c", n),
    :append("a", n, x()),
    :append("a", 1, Entry.command(n, "y")),
    :truncate("a", n),
    :save("a", n),
    :commit("a", n),
    :apply("a", n),
    :snapshot("a", "s", n),
    :compact("a", n),
  )
  var auditor = run(commit_x())
  auditor.record(event) catch invalid { expect invalid.number == 9 }
  expect auditor.committed(1) == x() and auditor.committed(n) is none
}

test "a start with a committed membership draws no complaint if it's recorded as README.md says" {
  start = store(["a", "b", "c"], 1, Entry.membership(0, abc()))
  expect found(start + [:commit("a", 1)]) == [(:unsupported_commit("a", 1, :not_leader), [1, 7])]

  events = start + win("a", 1, "b") + store(["a", "b"], 2, x()) + [:commit("a", 2)]
  expect found(events + [:commit("c", 1), :apply("c", 1), :snapshot("c", "s", 1)]).is_empty()
}

test "a late write doesn't save the entry that replaced it, if it's recorded as README.md says" {
  written = win("a", 1, "b") + [:append("b", 1, x()), :save("b", 1)]
  events = written + win("c", 2, "b") + store(["c"], 1, w()) + [:append("b", 1, w())]
  expect found(events + [:commit("c", 1)]).map(((violation, _)) => violation)
    == [:unsupported_commit("c", 1, :no_majority(["c"], ["b"], abc()))]
  expect run(events + [:crash("b")]).member("b").log == [x()]
}

test "a member may apply an entry that it has compacted away" {
  events = commit_x() + [:snapshot("a", "s", 1), :save_snapshot("a", "s"), :compact("a", 1)]
  expect found(events + [:restart("a"), :apply("a", 1)]).is_empty()
}
