import logaudit { Entry, Event, Fault, Membership, NumberedEvent }
import ./helpers { abc, found, run, win }

test "a second candidate in one term is a double vote" {
  expect run([:vote("a", 1, "b"), :see_term("c", 1), :vote("a", 1, "c")]).faults == [
    Fault {
      at: 3,
      violation: :double_vote("a", 1, "b", "c"),
      evidence: [
        NumberedEvent { number: 1, event: :vote("a", 1, "b") },
        NumberedEvent { number: 3, event: :vote("a", 1, "c") },
      ],
    },
  ]
}

test "a crash doesn't excuse a double vote, and is part of the evidence" {
  expect found([:vote("a", 1, "b"), :crash("a"), :restart("a"), :vote("a", 1, "c")])
    == [(:double_vote("a", 1, "b", "c"), [1, 2, 4])]
  expect found([:restart("a"), :vote("a", 1, "b"), :see_term("a", 5), :vote("a", 1, "c")])
    == [(:double_vote("a", 1, "b", "c"), [2, 4])]
}

test "a vote may be repeated, changed in a new term, or saved and never given" {
  expect found([:vote("a", 1, "b"), :vote("a", 1, "b"), :vote("a", 2, "c")]).is_empty()
  expect found([:save_vote("a", 1, "b"), :vote("a", 1, "c")]).is_empty()
}

test "an election needs a majority's votes in its own term" {
  expect found(win("a", 1, "b")).is_empty()
  expect found([
    :vote("b", 1, "a"),
    :vote("a", 2, "a"),
    :vote("a", 2, "a"),
    :vote("z", 2, "a"),
    :elect("a", 2),
  ]) == [(:unsupported_election("a", 2, ["a", "z"], abc()), [2, 4, 5])]
}

test "an election is counted under the candidate's latest membership" {
  joint = Membership.joint(["a", "b", "c"], ["c", "d", "e"])
  change: List<Event> = [:append("a", 1, Entry.membership(0, joint))]
  expect found(change + win("a", 1, "b"))
    == [(:unsupported_election("a", 1, ["a", "b"], joint), [1, 2, 3, 4])]
  expect found(change + [:vote("d", 1, "a")] + win("a", 1, "c")).is_empty()
  expect found(change + [:restart("a")] + win("a", 1, "b")).is_empty()
}

test "a double vote can elect two leaders, and both faults are reported" {
  expect found(win("a", 1, "b") + win("c", 1, "b"))
    == [(:double_vote("b", 1, "a", "c"), [2, 5]), (:two_leaders(1, "a", "c"), [3, 6])]
}

test "late votes may elect a leader whose term is already over" {
  expect found([Event.vote("a", 1, "a"), :vote("b", 1, "a")] + win("c", 2, "b") + [:elect("a", 1)])
    .is_empty()
}

test "a double vote is reported once for each new candidate, and counts for that one" {
  votes: List<Event> = [:vote("c", 1, "a"), :vote("c", 1, "b"), :vote("c", 1, "b")]
  expect found(votes + [:vote("c", 1, "c"), :vote("b", 1, "b"), :elect("b", 1)])
    == [(:double_vote("c", 1, "a", "b"), [1, 2]), (:double_vote("c", 1, "a", "c"), [1, 4])]
}

test "a vote that is saved but never given elects nobody" {
  expect found([:vote("a", 1, "a"), :save_vote("b", 1, "a"), :elect("a", 1)])
    == [(:unsupported_election("a", 1, ["a"], abc()), [1, 3])]
}
