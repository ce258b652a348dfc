import logaudit { Auditor, Entry, Event, Fault, InvalidEvent, Membership, Violation }
import random
import ./model { Model, Verdict, missing_from }
import ./raft { Bug, first_membership, simulate_raft }

fn verdict(fault: Fault) -> Verdict {
  match fault.violation {
    :double_vote(_, term, _, _) => ("double_vote", term)
    :unsupported_election(_, term, _, _) => ("unsupported_election", term)
    :two_leaders(term, _, _) => ("two_leaders", term)
    :log_mismatch(_, _, index, _) => ("log_mismatch", index)
    :conflicting_commit(index, _, _) => ("conflicting_commit", index)
    :unsupported_commit(_, index, :not_leader) => ("not_leader", index)
    :unsupported_commit(_, index, :no_majority(_, _, _)) => ("no_majority", index)
    :unsupported_commit(_, index, :earlier_term(_, _)) => ("earlier_term", index)
    :unsupported_commit(_, index, :not_in_log) => ("not_in_log", index)
    :lost_entry(_, index, _, :truncated) => ("truncated", index)
    :lost_entry(_, index, _, :last_copy_crashed) => ("last_copy_crashed", index)
    :lost_entry(member, index, _, :missing_from_leader(term)) => {
      election = fault.evidence.first_where(cited => cited.event == :elect(member, term))
      (missing_from(member, term, election?.number else panic("the election is cited")), index)
    }
    :unsupported_apply(_, index, _, _) => ("unsupported_apply", index)
    :apply_out_of_order(_, index, _) => ("apply_out_of_order", index)
  }
}

// The evidence is a few events of the trace, in order, and ends with the latest.
fn check_evidence(fault: Fault, trace: [Event], members: Int) {
  numbers = fault.evidence.map(cited => cited.number)
  expect fault.at == trace.size and numbers.last() == fault.at
  expect numbers.is_sorted() and Set.of(numbers).size == numbers.size
  expect numbers.size <= members + 4
  expect fault.evidence.all(cited => cited.event == trace[cited.number - 1])
}

fn refusal(edit auditor: Auditor, event: Event) -> InvalidEvent? {
  auditor.record(event) catch invalid { return invalid }
  none
}

// Runs the events through both, and returns the kinds of fault that they found.
fn compare(initial: Membership, events: [Event]) -> List<Text> {
  var auditor = Auditor.new(initial), model = Model { initial }, kinds = List<Text>()
  for event in events {
    name: Text = event.member()
    known = auditor.faults.size
    if model.problem(name, event) is some(problem) {
      expect refusal(edit auditor, event) == InvalidEvent { number: model.past.size + 1, problem }
      expect auditor.faults.size == known and auditor.member(name) == model.state(name)
      continue
    }

    expected = model.step(name, event)
    auditor.record(event)
    expect auditor.faults[known..].map(fault => verdict(fault)) == expected
    for fault in auditor.faults[known..] { check_evidence(fault, model.past, model.members.size) }
    kinds += expected.map(((kind, _)) => copy kind.cut(' ').0)
    expect auditor.member(name) == model.state(name)
  }

  expect model.members.all((name, _) => auditor.member(name) == model.state(name))
  for index in 0..=model.committed.size + 1 {
    expect auditor.committed(index) == model.committed_at(index)
  }

  // Whatever the rules say, no committed entry vanishes from every log without a word.
  if not auditor.faults.any(fault => fault.violation is :lost_entry(_, _, _, _)) {
    for offset, (entry, _) in model.committed {
      expect model.members.any((_, member) => member.entries().get(offset) == entry)
    }
  }

  // Nor does a later leader get away with having lacked one, whichever came first.
  for election in model.elections {
    for offset, (entry, term) in model.committed {
      if term >= election.term or election.winner.entries().get(offset) == entry { continue }
      expect auditor.faults.any(
        fault => fault.at >= election.at
          and fault.violation is :lost_entry(member, _, _, :missing_from_leader(_))
          and member == election.name
      )
    }
  }

  kinds
}

// Few names, terms and indexes, so that events often meet. Now and then a number is too low.
fn any_event(edit rng: random.Rng) -> Event {
  names: List<Text> = ["a", "b", "c", "d"]
  member = names[rng.below(4)]
  term = if rng.chance(0.01) { -1 } else { rng.below(4) }
  index = if rng.chance(0.02) { 0 } else { 1 + rng.below(1 + rng.below(4)) }
  match rng.below(24) {
    0 => :see_term(member, term)
    1..=3 => :vote(member, term, names[rng.below(2)])
    4 => :save_vote(member, term, if rng.chance(0.5) { none } else { names[rng.below(2)] })
    5..=6 => :elect(member, term)
    7..=12 => :append(member, index, Entry.command(term, if rng.chance(0.9) { "x" } else { "y" }))
    13 => {
      membership =
        Membership.joint(rng.sample(names, rng.below(3)), rng.sample(names, rng.below(4)))
      :append(member, index, Entry.membership(term, membership))
    }
    14 => :truncate(member, index)
    15..=18 => :save(member, index - rng.below(2))
    19..=20 => :commit(member, index - rng.below(2))
    21 => :apply(member, index)
    22 => :restart(member)
    else => if rng.chance(0.3) { :crash(member) } else { :restart(member) }
  }
}

fn compare_arbitrary(seed: Int) -> List<Text> {
  var rng = random.new(seed)
  initial = Membership.of(rng.sample<Text>(["a", "b", "c"], rng.between(1, 3)))
  compare(initial, List.filled_by(rng.below(150), _ => any_event(edit rng)))
}

test "the auditor agrees with the model on arbitrary events" (seed: Int) {
  _ = compare_arbitrary(seed)
}

test "arbitrary events reach every kind of fault" {
  var kinds = Set<Text>()
  for seed in 0..500 { kinds.extend(compare_arbitrary(seed)) }
  expect kinds.size == 14
}

// Members win often and in any order of terms, while their logs grow, shrink and come back from
// disk. Now and then one of them commits a few entries.
fn unsteady_leaders(seed: Int) -> List<Event> {
  var rng = random.new(seed), auditor = Auditor.new(first_membership()), events = List<Event>()
  for _ in 0..200 {
    member = rng.sample<Text>(["a", "b", "c"], 1)[0]
    size = auditor.member(member).log.size
    event: Event = match rng.below(20) {
      0..=3 => :elect(member, rng.below(6))
      4..=13 => :append(member, size + 1, Entry.command(0, if rng.chance(0.9) { "x" } else { "y" }))
      14 => :truncate(member, max(size - rng.below(3), 1))
      15..=17 => :save(member, size)
      18 => :restart(member)
      else => :commit(member, rng.between(0, size))
    }

    auditor.record(event)
    events.push(event)
  }

  events
}

test "the auditor agrees with the model on commits that follow many elections" (seed: Int) {
  _ = compare(first_membership(), unsteady_leaders(seed))
}

test "the auditor agrees with the model on a buggy Raft with events missing" (
  seed: Int,
  bug: Bug?,
) {
  var rng = random.new(seed)
  _ = compare(first_membership(), simulate_raft(seed, 1500, bug).filter(_ => rng.chance(0.99)))
}

test "the auditor agrees with the model on a Raft that obeys old leaders" {
  // The bug does harm in about one run of forty.
  runs = List.filled_by(
    120,
    seed => compare(first_membership(), simulate_raft(seed, 1500, :obeys_old_leader)),
  )
  expect runs.count(kinds => kinds.first() == "missing_from_leader") >= 3
}
