import json
import logaudit { Entry, Event, Fault, InvalidEvent, InvalidTrace, Membership, audit }
import ./helpers { abc, commit_x }

test "an empty trace and a correct one have no faults" {
  expect audit(abc(), []).is_empty()
  expect audit(abc(), commit_x()).is_empty()
}

test "an invalid event doesn't hide the faults before it" {
  trace: List<Event> = [:vote("a", 1, "a"), :vote("a", 1, "b"), :save("a", 1)]
  expect audit(abc(), trace) fails InvalidTrace {
    invalid: InvalidEvent { number: 3, problem: :save_past_end(0) },
    faults: [Fault { at: 2, .. }],
  }
}

test "a trace can be read from JSON" {
  text = `
    [
      {"save_vote": ["a", 1, null]},
      {"append": ["a", 1, {"term": 1, "content": {"command": "x"}}]},
      {"append": ["a", 2, {"term": 1, "content": {"membership": {"voters": ["b", "a"]}}}]},
      {"crash": "a"}
    ]
    `

  expect json.decode_strict<List<Event>>(text) == [
    :save_vote("a", 1, none),
    :append("a", 1, Entry.command(1, "x")),
    :append("a", 2, Entry.membership(1, Membership.of(["a", "b"]))),
    :crash("a"),
  ]
}
