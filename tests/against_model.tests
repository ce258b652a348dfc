import logaudit {
  Auditor, Entry, Event, Fault, InvalidEvent, Membership, Problem, Violation, audit,
}
import random
import ./changes {
  Step, check_shows_lost_leadership, check_shows_lost_vote, check_shows_removals,
  check_shows_return,
}
import ./evidence { check_is_shown, check_shows_membership }
import ./helpers { abc, store, win }
import ./model { Model }
import ./raft { Bug, first_membership, simulate_raft }

fn kind(violation: Violation) -> Text {
  match violation {
    :double_vote(_, _, _, _) => "double_vote"
    :unsupported_election(_, _, _, _) => "unsupported_election"
    :two_leaders(_, _, _) => "two_leaders"
    :log_mismatch(_, _, _, _) => "log_mismatch"
    :conflicting_commit(_, _, _) => "conflicting_commit"
    :unsupported_commit(_, _, :not_leader) => "not_leader"
    :unsupported_commit(_, _, :no_majority(_, _, _)) => "no_majority"
    :unsupported_commit(_, _, :earlier_term(_, _)) => "earlier_term"
    :unsupported_commit(_, _, :not_in_log) => "not_in_log"
    :lost_entry(_, _, _, :truncated) => "truncated"
    :lost_entry(_, _, _, :last_copy_crashed) => "last_copy_crashed"
    :lost_entry(_, _, _, :last_copy_wiped) => "last_copy_wiped"
    :lost_entry(_, _, _, :missing_from_leader(_)) => "missing_from_leader"
    :unsupported_apply(_, _, _, _) => "unsupported_apply"
    :apply_out_of_order(_, _, _) => "apply_out_of_order"
    :unsafe_compaction(_, _) => "unsafe_compaction"
  }
}

// The evidence is a few events of the trace, in order, and ends with the latest.
fn check_evidence(fault: Fault, trace: [Event], members: Int) {
  numbers = fault.evidence.map(cited => cited.number)
  expect fault.at == trace.size and numbers.last() == fault.at
  expect numbers.is_sorted() and Set.of(numbers).size == numbers.size
  most = match fault.violation {
    :unsupported_commit(_, _, :no_majority(_, _, _)) => 2 * members + 2
    :lost_entry(_, _, _, :missing_from_leader(_)) => 6
    else => members + 4
  }

  // A brought copy takes three events to cite, where an appended one takes one.
  has_install = fault.evidence.any(cited => cited.event is :install(_, _))
  expect numbers.size <= if has_install { 3 * most } else { most }
  expect fault.evidence.all(cited => cited.event == trace[cited.number - 1])
}

// A report grows no faster than its trace. An event may have a fault for each member and two more,
// and any others have to be paid for by an append, or by an entry that an install brought.
fn check_size(faults: [Fault], steps: [Step], members: Int) {
  faulty_events = Set.of(faults.map(fault => fault.at)).size
  appends = steps.count(step => step.event is :append(_, _, _))
  installs =
    steps.filter(step => step.event is :install(_, _) and step.after.log != step.before.log)
  expect faults.size
    <= faulty_events * (members + 2) + appends + installs.sum(step => step.after.log.size)
}

// However few faults there are, each losing entry that a member has committed is named in a fault
// of that member's. And of the latest event's faults, which follow the first `known`, at most one
// names a conflict that the member has had before.
fn check_lists_conflicts(auditor: Auditor, known: Int, steps: [Step]) {
  Step { event, after, .. } = steps[steps.size - 1]
  if event is not (:commit(_, _) | :snapshot(_, _, _) | :install(_, _)) { return }
  earlier = auditor.faults[..known].filter_map(fault => {
    if steps[fault.at - 1].event.member() == event.member() { some(fault.violation) } else { none }
  })

  latest = auditor.faults[known..].map(fault => fault.violation)
  expect latest.count(found => found is :conflicting_commit(_, _, _) and earlier.has(found)) <= 1
  for offset, entry in after.log[..after.commit_index] {
    first = auditor.committed(offset + 1) else panic("the index is committed")
    conflict = Violation.conflicting_commit(offset + 1, first, entry)
    expect entry == first or earlier.has(conflict) or latest.has(conflict)
  }
}

// The faults that a commit would have drawn after these events.
fn faults_of(initial: Membership, before: [Event], commit: Event) -> List<Violation> {
  audit(initial, before + [commit])
    .filter(fault => fault.at > before.size)
    .map(fault => fault.violation)
}

// An unsupported commit names the index where its trouble starts. A commit that stopped there would
// have had the same fault, and one that stopped just short wouldn't have had its kind.
fn check_is_first(violation: Violation, initial: Membership, before: [Event]) {
  :unsupported_commit(member, index, _) = violation else return
  expect faults_of(initial, before, :commit(member, index)).has(violation)
  expect faults_of(initial, before, :commit(member, index - 1))
    .all(other => kind(other) != kind(violation))
}

// An uncovered commit's words say which of the leader's own entries no majority had saved: either
// all of them, or those that would cover the named one. That has to be so.
fn check_words_are_true(violation: Violation, commit: Event, model: Model) {
  :unsupported_commit(member, index, :earlier_term(_, term)) = violation else return
  :commit(_, through) | :snapshot(_, _, through) = commit else panic("the fault is a commit's")
  leader = model.members[member]
  is_own = leader.log.map(held => held.entry.term == term)
  for own in 1..=leader.log.size {
    if not is_own[own - 1] or not model.is_durable(leader, own) { continue }
    expect "{violation}".ends_with("no majority had saved an entry of term {term} that covers it")

    starts_last_run = own > 1 and not is_own[own - 2] and not is_own[own..].has(false)
    expect own < index or (own > through and not starts_last_run)
  }
}

// A member that is refused for being down is told of the kind of event that took it down.
fn check_refusal_is_true(problem: Problem, member: Text, steps: [Step]) {
  if problem != :member_is_down { return }
  stop = steps.last_where(step => step.event.member() == member) else panic("it went down")
  expect "{problem}".contains(if stop.event is :wipe(_) { "wipe" } else { "crash" })
}

// A member that compacts too far may once have saved a snapshot that reached. Then the words have
// to speak of what it has now, and the evidence has to show what took that snapshot.
fn check_compaction_is_true(fault: Fault, model: Model) {
  :unsafe_compaction(member, through) = fault.violation else return
  saved_at = 1
    + (model.past.find_last_where(
      event => event is :save_snapshot(saver, name)
        and saver == member
        and model.snapshots[name].log.size >= through
    ) else return)
  expect "{fault.violation}".contains("has no saved snapshot")
  expect fault.evidence.any(cited => cited.event == :wipe(member) and cited.number > saved_at)
}

fn refusal(edit auditor: Auditor, event: Event) -> InvalidEvent? {
  auditor.record(event) catch invalid { return invalid }
  none
}

// Runs the events through both, and returns the kinds of fault that they found.
fn compare(initial: Membership, events: [Event]) -> List<Text> {
  var auditor = Auditor.new(initial), model = Model { initial }, kinds = List<Text>()
  var steps = List<Step>()
  for event in events {
    name: Text = event.member()
    known = auditor.faults.size
    if model.problem(name, event) is some(problem) {
      expect refusal(edit auditor, event) == InvalidEvent { number: model.past.size + 1, problem }
      expect auditor.faults.size == known and auditor.member(name) == model.state(name)
      check_refusal_is_true(problem, name, steps)
      continue
    }

    expected = model.step(name, event)
    before = auditor.member(name)
    auditor.record(event)
    steps.push(Step { event, before, after: auditor.member(name) })
    faults = auditor.faults[known..]
    expect faults.map(fault => fault.violation) == expected.map(((violation, _)) => violation)
    for position, (violation, earlier) in expected {
      cited = faults[position].evidence.map(cited => cited.number)
      expect Set.of(cited) == Set.of(earlier + [model.past.size])
      check_evidence(faults[position], model.past, model.members.size)
      check_is_shown(faults[position], initial)
      check_shows_membership(faults[position], initial, model.state(name).membership)
      check_shows_removals(faults[position], steps)
      check_shows_lost_leadership(faults[position], steps)
      check_shows_lost_vote(faults[position], steps)
      check_shows_return(faults[position], steps)
      check_words_are_true(violation, event, model)
      check_compaction_is_true(faults[position], model)
      check_is_first(violation, initial, model.past[..model.past.size - 1])
      kinds.push(kind(violation))
    }

    check_lists_conflicts(auditor, known, steps)
    expect auditor.member(name) == model.state(name)
  }

  check_size(auditor.faults, steps, model.members.size)
  expect model.members.all((name, _) => auditor.member(name) == model.state(name))
  for index in 0..=model.committed.size + 1 {
    expect auditor.committed(index) == model.committed_at(index)
  }

  // Whatever the rules say, no committed entry vanishes from every log without a word.
  if not auditor.faults.any(fault => fault.violation is :lost_entry(_, _, _, _)) {
    for offset, commit in model.committed {
      expect model.members.any((_, member) => member.at(offset + 1) == commit.entry)
    }
  }

  // Nor does a later leader get away with having lacked one, whichever came first.
  for election in model.elections {
    for offset, commit in model.committed {
      if commit.term >= election.term or election.winner.at(offset + 1) == commit.entry { continue }
      expect auditor.faults.any(
        fault => fault.at >= election.at
          and fault.violation is :lost_entry(member, _, _, :missing_from_leader(_))
          and member == election.name
      )
    }
  }

  kinds
}

// Few names, terms and indexes, so that events often meet. Now and then a number is too low.
fn any_event(edit rng: random.Rng) -> Event {
  names: List<Text> = ["a", "b", "c", "d"]
  member = names[rng.below(4)]
  term = if rng.chance(0.01) { -1 } else { rng.below(4) }
  index = if rng.chance(0.02) { 0 } else { 1 + rng.below(1 + rng.below(4)) }
  match rng.below(24) {
    0 => :see_term(member, term)
    1..=3 => :vote(member, term, names[rng.below(2)])
    4 => :save_vote(member, term, if rng.chance(0.5) { none } else { names[rng.below(2)] })
    5..=6 => :elect(member, term)
    7..=12 => :append(member, index, Entry.command(term, if rng.chance(0.9) { "x" } else { "y" }))
    13 => {
      membership =
        Membership.joint(rng.sample(names, rng.below(3)), rng.sample(names, rng.below(4)))
      :append(member, index, Entry.membership(term, membership))
    }
    14 => :truncate(member, index)
    15..=18 => :save(member, index - rng.below(2))
    19..=20 => :commit(member, index - rng.below(2))
    21 => :apply(member, index)
    22 => :restart(member)
    else => if rng.chance(0.3) { :crash(member) } else { :restart(member) }
  }
}

fn compare_arbitrary(seed: Int) -> List<Text> {
  var rng = random.new(seed)
  initial = Membership.of(rng.sample<Text>(["a", "b", "c"], rng.between(1, 3)))
  compare(initial, List.filled_by(rng.below(150), _ => any_event(edit rng)))
}

test "the auditor agrees with the model on arbitrary events" (seed: Int) {
  _ = compare_arbitrary(seed)
}

test "arbitrary events reach every kind of fault" {
  var kinds = Set<Text>()
  for seed in 0..500 { kinds.extend(compare_arbitrary(seed)) }
  expect kinds.size == 14
}

test "the auditor agrees with the model on arbitrary events with wipes" (seed: Int) {
  var rng = random.new(seed)
  events = List.filled_by(150, _ => {
    event = any_event(edit rng)
    if rng.chance(0.04) { Event.wipe(event.member()) } else { event }
  })

  _ = compare(Membership.of(rng.sample<Text>(["a", "b", "c"], rng.between(1, 3))), events)
}

test "the auditor agrees with the model on a voter that restarts and is wiped" (seed: Int) {
  var rng = random.new(seed)
  events = List.filled_by(40, _ => {
    (term, candidate) = (rng.below(3), rng.sample<Text>(["a", "b", "c"], 1)[0])
    match rng.below(10) {
      0..=2 => Event.vote("a", term, candidate)
      3..=5 => :save_vote("a", term, candidate)
      6 => if rng.chance(0.3) { :crash("a") } else { :wipe("a") }
      else => :restart("a")
    }
  })

  _ = compare(abc(), events)
}

// Now and then, records and returns the events by which a member comes back with an empty disk.
fn maybe_wipe(edit rng: random.Rng, edit auditor: Auditor, member: Text) -> List<Event> {
  if not rng.chance(0.04) { return [] }
  events: List<Event> = [:wipe(member), :restart(member)]
  for event in events { auditor.record(event) }
  events
}

// Three members with short logs that are mostly alike, among whom snapshots are frequent. Now and
// then an event has to be refused.
fn with_snapshots(seed: Int, has_wipes: Bool = false) -> List<Event> {
  var rng = random.new(seed), auditor = Auditor.new(abc()), events = List<Event>(), taken = 0
  oddity = rng.sample([0.0, 0.1, 0.4], 1)[0]
  for _ in 0..120 {
    member = rng.sample<Text>(["a", "b", "c"], 1)[0]
    if has_wipes { events += maybe_wipe(edit rng, edit auditor, member) }
    size = auditor.member(member).log.size
    term = if rng.chance(oddity) { rng.below(3) } else { 1 }
    near_end = max(size - rng.below(1 + rng.below(4)), 0)
    known = "s{taken - rng.below(1 + rng.below(5))}"
    event: Event = match rng.below(28) {
      0..=5 =>
        :append(member, size + 1, Entry.command(term, if rng.chance(oddity) { "y" } else { "x" }))
      6 => :append(member, near_end + 1, Entry.membership(term, Membership.of([member])))
      7 => :truncate(member, near_end)
      8..=10 => :save(member, near_end)
      11 => :elect(member, rng.below(3))
      12 => :commit(member, near_end + rng.below(2))
      13 => :apply(member, near_end + rng.below(2))
      14..=15 => if rng.chance(0.1) { :crash(member) } else { :restart(member) }
      16..=18 => :save_snapshot(member, known)
      19..=22 => :install(member, known)
      23 => :compact(member, rng.between(-1, size + 1))
      else => :snapshot(member, "s{taken - rng.below(10) / 9}", rng.between(0, size + 1))
    }

    if refusal(edit auditor, event) is none and event is :snapshot(_, _, _) { taken += 1 }
    events.push(event)
  }

  events
}

test "the auditor agrees with the model on runs with many snapshots" (seed: Int) {
  _ = compare(abc(), with_snapshots(seed))
}

test "runs with many snapshots reach every kind of fault but a double vote" {
  var kinds = Set<Text>()
  for seed in 0..200 { kinds.extend(compare(abc(), with_snapshots(seed))) }
  expect kinds.size == 14 and not kinds.has("double_vote")
}

// Members win often and in any order of terms, while their logs grow, shrink and come back from
// disk. Now and then one of them commits a few entries.
fn unsteady_leaders(seed: Int, has_wipes: Bool = false) -> List<Event> {
  var rng = random.new(seed), auditor = Auditor.new(first_membership()), events = List<Event>()
  for _ in 0..200 {
    member = rng.sample<Text>(["a", "b", "c"], 1)[0]
    if has_wipes { events += maybe_wipe(edit rng, edit auditor, member) }
    size = auditor.member(member).log.size
    event: Event = match rng.below(20) {
      0..=3 => :elect(member, rng.below(6))
      4..=13 => :append(member, size + 1, Entry.command(0, if rng.chance(0.9) { "x" } else { "y" }))
      14 => :truncate(member, max(size - rng.below(3), 1))
      15..=17 => :save(member, size)
      18 => :restart(member)
      else => :commit(member, rng.between(0, size))
    }

    auditor.record(event)
    events.push(event)
  }

  events
}

test "the auditor agrees with the model on commits that follow many elections" (seed: Int) {
  _ = compare(first_membership(), unsteady_leaders(seed))
}

// One member is both the committer and the later leader, since its crashes take it back to term 0.
fn lone_member(seed: Int, has_wipes: Bool = false) -> List<Event> {
  var rng = random.new(seed), auditor = Auditor.new(abc()), events = List<Event>()
  for _ in 0..60 {
    if has_wipes { events += maybe_wipe(edit rng, edit auditor, "a") }
    size = auditor.member("a").log.size
    entry = Entry.command(0, if rng.chance(0.7) { "x" } else { "y" })
    event: Event = match rng.below(12) {
      0..=3 => :append("a", max(size + 1 - rng.below(2), 1), entry)
      4..=5 => :truncate("a", max(size - rng.below(2), 1))
      6 => :save("a", size)
      7..=8 => :elect("a", rng.below(3))
      9..=10 => :restart("a")
      else => :commit("a", size)
    }

    auditor.record(event)
    events.push(event)
  }

  events
}

test "the auditor agrees with the model on a member that loses and regains entries" (seed: Int) {
  _ = compare(abc(), lone_member(seed))
}

// A leader's log has its own term and earlier ones in any order. A follower saves the start of it,
// and the leader commits a few times.
fn mixed_terms(seed: Int) -> List<Event> {
  var rng = random.new(seed), events = win("a", 2, "b")
  size = rng.between(1, 8)
  shared = rng.between(0, size)
  for index in 1..=size {
    holders: List<Text> = if index <= shared { ["a", "b"] } else { ["a"] }
    events += store(holders, index, Entry.command(rng.between(1, 2), "x"))
  }

  events + List.filled_by(3, _ => Event.commit("a", rng.between(1, size)))
}

test "the auditor agrees with the model on a leader whose terms go up and down" (seed: Int) {
  _ = compare(abc(), mixed_terms(seed))
}

// Two members commit long logs that mostly differ, again and again. Meanwhile their entries are
// saved, cut, replaced and brought back from disk.
fn rival_logs(seed: Int, has_wipes: Bool = false) -> List<Event> {
  var rng = random.new(seed), auditor = Auditor.new(first_membership()), events = List<Event>()
  for _ in 0..40 {
    member = rng.sample<Text>(["a", "b"], 1)[0]
    if has_wipes { events += maybe_wipe(edit rng, edit auditor, member) }
    size = auditor.member(member).log.size
    batch: List<Event> = match rng.below(10) {
      0..=2 if size < 30 => List.filled_by(
        15,
        offset => Event.append(member, size + offset + 1, Entry.command(rng.below(8), "x")),
      )
      0..=2 | 3 => [:save(member, size - rng.below(min(size, 3) + 1))]
      4 => [:truncate(member, rng.between(1, size + 1))]
      5 => [:commit(member, rng.between(0, size))]
      else => [:commit(member, size), :restart(member)]
    }

    for event in batch { auditor.record(event) }
    events += batch
  }

  events
}

test "the auditor agrees with the model on rival logs that are committed many times" (seed: Int) {
  _ = compare(first_membership(), rival_logs(seed))
}

// Each index has one of just three entries, so members keep committing those that they have before.
// They get them again by appends, by snapshots old and new, and from their disks.
fn recurring_rivals(seed: Int) -> List<Event> {
  var rng = random.new(seed), auditor = Auditor.new(abc()), events = List<Event>(), taken = 0
  for _ in 0..60 {
    member = rng.sample<Text>(["a", "b", "c"], 1)[0]
    events += maybe_wipe(edit rng, edit auditor, member)
    size = auditor.member(member).log.size
    batch: List<Event> = match rng.below(14) {
      0..=3 => {
        from = rng.between(1, size + 1)
        List.filled_by(
          min(6, 13 - from),
          offset => Event.append(member, from + offset, Entry.command(rng.below(5) / 2, "x")),
        )
      }
      4..=5 => [:commit(member, rng.between(0, size)), :commit(member, size)]
      6..=7 if size > 0 => [:snapshot(member, "s{taken}", rng.between(1, size))]
      8..=10 if taken > 0 => [:install(member, "s{rng.below(taken)}")]
      11 if taken > 0 => [:save_snapshot(member, "s{rng.below(taken)}")]
      12 => [:save(member, size)]
      else => [:restart(member)]
    }

    if batch is [:snapshot(_, _, _)] { taken += 1 }
    for event in batch { auditor.record(event) }
    events += batch
  }

  events
}

test "the auditor agrees with the model on members that repeat their conflicts" (seed: Int) {
  _ = compare(abc(), recurring_rivals(seed))
}

test "the auditor agrees with the model on such runs with wipes" (seed: Int) {
  _ = compare(abc(), with_snapshots(seed, has_wipes: true))
  _ = compare(first_membership(), unsteady_leaders(seed, has_wipes: true))
  _ = compare(abc(), lone_member(seed, has_wipes: true))
  _ = compare(first_membership(), rival_logs(seed, has_wipes: true))
}

test "runs with wipes cite one in each kind of fault that can rest on it" {
  var kinds = Set<Text>()
  for seed in 0..100 {
    var auditor = Auditor.new(abc())
    for event in with_snapshots(seed, has_wipes: true) { _ = refusal(edit auditor, event) }
    for fault in auditor.faults {
      if fault.evidence.any(cited => cited.event is :wipe(_)) { kinds.add(kind(fault.violation)) }
    }
  }

  expect kinds.keys().sorted() == [
    "last_copy_wiped", "missing_from_leader", "no_majority", "not_in_log", "not_leader",
    "unsafe_compaction", "unsupported_apply",
  ]
}

test "the auditor agrees with the model on a buggy Raft with events missing" (
  seed: Int,
  bug: Bug?,
  has_snapshots: Bool,
  has_wipes: Bool,
) {
  var rng = random.new(seed)
  _ = compare(
    first_membership(),
    simulate_raft(seed, 1500, bug, has_snapshots, has_wipes).filter(_ => rng.chance(0.99)),
  )
}

test "the auditor agrees with the model on a Raft that obeys old leaders" {
  // The bug does harm in about one run of forty.
  runs = List.filled_by(
    120,
    seed => compare(first_membership(), simulate_raft(seed, 1500, :obeys_old_leader)),
  )
  expect runs.count(kinds => kinds.first() == "missing_from_leader") >= 3
}
