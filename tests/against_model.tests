// The auditor has to agree with the plain model in model.tests. The traces come from traces.tests
// and raft.tests, and compare.tests has what is checked of each.

import logaudit { Auditor }
import random
import ./compare { Kind, compare, kind }
import ./helpers { abc, refusal }
import ./raft { Bug, first_membership, simulate_raft }
import ./traces { Mix, any_event, any_event_or_wipe, any_membership, any_voter_event, mixed_terms }

fn compare_arbitrary(seed: Int) -> List<Kind> {
  var rng = random.new(seed)
  initial = any_membership(edit rng)
  compare(initial, List.filled_by(rng.below(150), _ => any_event(edit rng)))
}

fn compare_with_and_without_wipes(mix: Mix, seed: Int) {
  for has_wipes in [false, true] { _ = compare(mix.initial(), mix.draw(seed, has_wipes)) }
}

fn missing(kinds: Set<Kind>) -> List<Kind> { Kind.all.filter(one => not kinds.has(one)) }

test "the auditor agrees with the model on arbitrary events" (seed: Int) {
  _ = compare_arbitrary(seed)
}

test "arbitrary events reach every kind of fault that needs no wipe or compaction" {
  var kinds = Set<Kind>()
  for seed in 0..500 { kinds.extend(compare_arbitrary(seed)) }
  expect missing(kinds) == [:last_copy_wiped, :unsafe_compaction]
}

test "the auditor agrees with the model on arbitrary events with wipes" (seed: Int) {
  var rng = random.new(seed)
  events = List.filled_by(150, _ => any_event_or_wipe(edit rng))
  _ = compare(any_membership(edit rng), events)
}

test "the auditor agrees with the model on a voter that restarts and is wiped" (seed: Int) {
  var rng = random.new(seed)
  _ = compare(abc(), List.filled_by(40, _ => any_voter_event(edit rng)))
}

test "the auditor agrees with the model on a leader whose terms go up and down" (seed: Int) {
  _ = compare(abc(), mixed_terms(seed))
}

test "the auditor agrees with the model on commits that follow many elections" (seed: Int) {
  compare_with_and_without_wipes(:unsteady_leaders, seed)
}

test "the auditor agrees with the model on a member that loses and regains entries" (seed: Int) {
  compare_with_and_without_wipes(:lone_member, seed)
}

test "the auditor agrees with the model on rival logs that are committed many times" (seed: Int) {
  compare_with_and_without_wipes(:rival_logs, seed)
}

test "the auditor agrees with the model on members that repeat their conflicts" (seed: Int) {
  compare_with_and_without_wipes(:recurring_rivals, seed)
}

test "the auditor agrees with the model on runs with many snapshots" (seed: Int) {
  compare_with_and_without_wipes(:many_snapshots, seed)
}

test "runs with many snapshots reach every kind of fault that needs no vote or wipe" {
  var kinds = Set<Kind>()
  for seed in 0..200 {
    kinds.extend(compare(abc(), Mix.many_snapshots.draw(seed, has_wipes: false)))
  }

  expect missing(kinds) == [:double_vote, :last_copy_wiped]
}

test "runs with wipes cite one in each kind of fault that can rest on it" {
  var kinds = Set<Kind>()
  for seed in 0..100 {
    var auditor = Auditor.new(abc())
    for event in Mix.many_snapshots.draw(seed, has_wipes: true) { _ = refusal(edit auditor, event) }
    for fault in auditor.faults {
      if fault.evidence.any(cited => cited.event is :wipe(_)) { kinds.add(kind(fault.violation)) }
    }
  }

  expect kinds == Set.of<Kind>([
    :last_copy_wiped,
    :missing_from_leader,
    :no_majority,
    :not_in_log,
    :not_leader,
    :unsafe_compaction,
    :unsupported_apply,
  ])
}

test "the auditor agrees with the model on a buggy Raft with events missing" (
  seed: Int,
  bug: Bug?,
  has_snapshots: Bool,
  has_wipes: Bool,
) {
  var rng = random.new(seed)
  _ = compare(
    first_membership(),
    simulate_raft(seed, 1500, bug, has_snapshots, has_wipes).filter(_ => rng.chance(0.99)),
  )
}

test "the auditor agrees with the model on a Raft that obeys old leaders" {
  // The bug does harm in about one run of forty.
  runs = List.filled_by(
    120,
    seed => compare(first_membership(), simulate_raft(seed, 1500, :obeys_old_leader)),
  )
  expect runs.count(kinds => kinds.first() == :missing_from_leader) >= 3
}
