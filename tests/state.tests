import logaudit { Entry, Event, InvalidEvent, Membership, TermState }
import ./helpers { run, w, x }

test "a crash leaves the saved term, vote and entries, and nothing else" {
  var auditor = run([
    :save_vote("a", 1, "a"),
    :elect("a", 1),
    :append("a", 1, x()),
    :save("a", 1),
    :commit("a", 1),
    :apply("a", 1),
    :vote("a", 2, "b"),
    :append("a", 2, w()),
  ])

  before = auditor.member("a")
  expect before.current == TermState { term: 2, vote: "b" }
  expect before.saved == TermState { term: 1, vote: "a" }
  expect before.log == [x(), w()] and before.saved_log == [x()]
  expect before.commit_index == 1 and before.applied_index == 1

  auditor.record(:crash("a"))
  after = auditor.member("a")
  expect not after.is_up and after.current == before.saved and after.log == [x()]
  expect after.commit_index == 0 and after.applied_index == 0
}

test "a vote in an old term leaves the current vote alone" {
  late = each(Event.vote("a", 1, "c"), :save_vote("a", 1, "c"))
  expect run([:vote("a", 2, "b"), late]).member("a").current == TermState { term: 2, vote: "b" }
  expect run([:see_term("a", 2), late]).member("a").current == TermState { term: 2 }
}

test "a vote that is saved is the current one, until a later term" {
  var auditor = run([:save_vote("a", 1, "b")])
  expect auditor.member("a").current == TermState { term: 1, vote: "b" }
  auditor.record(:see_term("a", 2))
  expect auditor.member("a").current == TermState { term: 2 }
}

test "a restart of a running member is a crash too" {
  state = run([:append("a", 1, x()), :restart("a")]).member("a")
  expect state.is_up and state.log.is_empty()
}

test "a later term or a crash ends a leadership" {
  var auditor = run([:elect("a", 1), :see_term("a", 1), :see_term("a", 0)])
  expect auditor.member("a").leads == 1
  auditor.record(
    each(Event.see_term("a", 2), :vote("a", 2, "b"), :append("a", 1, w()), :crash("a"))
  )
  expect auditor.member("a").leads is none
}

test "an append replaces a different entry and its successors, but not an equal one" {
  var auditor =
    run([:append("a", 1, x()), :append("a", 2, x()), :save("a", 2), :append("a", 1, x())])
  expect auditor.member("a").log == [x(), x()]
  auditor.record(:append("a", 1, w()))
  expect auditor.member("a").log == [w()] and auditor.member("a").saved_log == [x(), x()]
}

test "each member goes by the latest membership in its own log" {
  pair = Membership.of(["a", "d"])
  auditor = run([:append("a", 1, Entry.membership(1, pair))])
  expect auditor.member("a").membership == pair
  expect auditor.member("b").membership == Membership.of(["a", "b", "c"])
}

test "an impossible event is refused, and changes nothing" {
  var auditor = run([:append("a", 1, x()), :crash("b")])
  before = auditor.member("a")
  expect auditor.record(:vote("b", 1, "a")) fails InvalidEvent {
    number: 3,
    problem: :member_is_down,
  }

  expect auditor.record(:append("a", 3, w())) fails InvalidEvent {
    problem: :append_leaves_gap(1),
    ..,
  }

  expect auditor.record(:save("a", 2)) fails InvalidEvent { problem: :save_past_end(1), .. }

  negative = each(Event.see_term("a", -1), :append("a", 1, Entry.command(-1, "x")))
  expect auditor.record(negative) fails InvalidEvent { problem: :negative_term, .. }
  low = each(
    Event.append("a", 0, w()),
    :truncate("a", 0),
    :apply("a", 0),
    :save("a", -1),
    :commit("a", -1),
  )
  expect auditor.record(low) fails InvalidEvent { number: 3, problem: :index_too_low }
  expect auditor.member("a") == before
}
