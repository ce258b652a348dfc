// Draws traces for the auditor and the model to be compared on. Most of them break many rules.

import logaudit { Auditor, Entry, Event, Membership }
import random
import ./helpers { abc, refusal, store, win }
import ./raft { first_membership }

const names: List<Text> = ["a", "b", "c", "d"]

// Few names, terms and indexes, so that events often meet. Now and then a number is too low.
pub fn any_event(edit rng: random.Rng) -> Event {
  member = names[rng.below(4)]
  term = if rng.chance(0.01) { -1 } else { rng.below(4) }
  index = if rng.chance(0.02) { 0 } else { 1 + rng.below(1 + rng.below(4)) }
  match rng.below(24) {
    0 => :see_term(member, term)
    1..=3 => :vote(member, term, names[rng.below(2)])
    4 => :save_vote(member, term, if rng.chance(0.5) { none } else { names[rng.below(2)] })
    5..=6 => :elect(member, term)
    7..=12 => :append(member, index, Entry.command(term, if rng.chance(0.9) { "x" } else { "y" }))
    13 => {
      membership =
        Membership.joint(rng.sample(names, rng.below(3)), rng.sample(names, rng.below(4)))
      :append(member, index, Entry.membership(term, membership))
    }
    14 => :truncate(member, index)
    15..=18 => :save(member, index - rng.below(2))
    19..=20 => :commit(member, index - rng.below(2))
    21 => :apply(member, index)
    22 => :restart(member)
    else => if rng.chance(0.3) { :crash(member) } else { :restart(member) }
  }
}

// An arbitrary event, which is now and then a wipe.
pub fn any_event_or_wipe(edit rng: random.Rng) -> Event {
  event = any_event(edit rng)
  if rng.chance(0.04) { :wipe(event.member()) } else { event }
}

pub fn any_membership(edit rng: random.Rng) -> Membership {
  Membership.of(rng.sample(names[..3], rng.between(1, 3)))
}

// One member votes, saves its vote, restarts and is wiped.
pub fn any_voter_event(edit rng: random.Rng) -> Event {
  (term, candidate) = (rng.below(3), rng.sample(names[..3], 1)[0])
  match rng.below(10) {
    0..=2 => :vote("a", term, candidate)
    3..=5 => :save_vote("a", term, candidate)
    6 => if rng.chance(0.3) { :crash("a") } else { :wipe("a") }
    else => :restart("a")
  }
}

// A leader's log has its own term and earlier ones in any order. A follower saves the start of it,
// and the leader commits a few times.
pub fn mixed_terms(seed: Int) -> List<Event> {
  var rng = random.new(seed), events = win("a", 2, "b")
  size = rng.between(1, 8)
  shared = rng.between(0, size)
  for index in 1..=size {
    holders: List<Text> = if index <= shared { ["a", "b"] } else { ["a"] }
    events += store(holders, index, Entry.command(rng.between(1, 2), "x"))
  }

  events + List.filled_by(3, _ => Event.commit("a", rng.between(1, size)))
}

// Each of these is drawn a turn at a time, by the function of the same name.
pub table Mix      | members: Int | turns: Int {
  many_snapshots   | 3            | 120
  unsteady_leaders | 3            | 200
  lone_member      | 1            | 60
  rival_logs       | 2            | 40
  recurring_rivals | 3            | 60
}

pub fn Mix.initial(self) -> Membership {
  if self is (:unsteady_leaders | :rival_logs) { first_membership() } else { abc() }
}

// Whose turn it is, the size of its log, and how many snapshots have been taken: s0, s1 and so on.
data Turn { member: Text, size: Int, taken: Int }

// With wipes, a member's turn now and then begins with its coming back with an empty disk.
pub fn Mix.draw(self, seed: Int, has_wipes: Bool) -> List<Event> {
  var rng = random.new(seed), auditor = Auditor.new(@initial()), events = List<Event>(), taken = 0
  oddity = rng.sample([0.0, 0.1, 0.4], 1)[0]
  for _ in 0..@turns {
    member = rng.sample(names[..@members], 1)[0]
    if has_wipes and rng.chance(0.04) {
      for event in [Event.wipe(member), :restart(member)] {
        auditor.record(event)
        events.push(event)
      }
    }

    turn = Turn { member, size: auditor.member(member).log.size, taken }
    batch: List<Event> = match self {
      :many_snapshots => [many_snapshots(edit rng, turn, oddity)]
      :unsteady_leaders => [unsteady_leaders(edit rng, turn)]
      :lone_member => [lone_member(edit rng, turn)]
      :rival_logs => rival_logs(edit rng, turn)
      :recurring_rivals => recurring_rivals(edit rng, turn)
    }

    for event in batch {
      is_accepted = refusal(edit auditor, event) is none
      expect is_accepted or self is :many_snapshots
      if is_accepted and event is :snapshot(_, _, _) { taken += 1 }
    }

    events += batch
  }

  events
}

// Three members with short logs that are mostly alike, among whom snapshots are frequent. `oddity`
// is the chance of an entry that's unlike the others. Now and then an event has to be refused.
fn many_snapshots(edit rng: random.Rng, turn: Turn, oddity: F64) -> Event {
  Turn { member, size, taken } = turn
  term = if rng.chance(oddity) { rng.below(3) } else { 1 }
  near_end = max(size - rng.below(1 + rng.below(4)), 0)
  known = "s{taken - rng.below(1 + rng.below(5))}"
  match rng.below(28) {
    0..=5 =>
      :append(member, size + 1, Entry.command(term, if rng.chance(oddity) { "y" } else { "x" }))
    6 => :append(member, near_end + 1, Entry.membership(term, Membership.of([member])))
    7 => :truncate(member, near_end)
    8..=10 => :save(member, near_end)
    11 => :elect(member, rng.below(3))
    12 => :commit(member, near_end + rng.below(2))
    13 => :apply(member, near_end + rng.below(2))
    14..=15 => if rng.chance(0.1) { :crash(member) } else { :restart(member) }
    16..=18 => :save_snapshot(member, known)
    19..=22 => :install(member, known)
    23 => :compact(member, rng.between(-1, size + 1))
    else => :snapshot(member, "s{taken - rng.below(10) / 9}", rng.between(0, size + 1))
  }
}

// Members win often and in any order of terms, while their logs grow, shrink and come back from
// disk. Now and then one of them commits a few entries.
fn unsteady_leaders(edit rng: random.Rng, turn: Turn) -> Event {
  Turn { member, size, .. } = turn
  match rng.below(20) {
    0..=3 => :elect(member, rng.below(6))
    4..=13 => :append(member, size + 1, Entry.command(0, if rng.chance(0.9) { "x" } else { "y" }))
    14 => :truncate(member, max(size - rng.below(3), 1))
    15..=17 => :save(member, size)
    18 => :restart(member)
    else => :commit(member, rng.between(0, size))
  }
}

// One member is both the committer and the later leader, since its crashes take it back to term 0.
fn lone_member(edit rng: random.Rng, turn: Turn) -> Event {
  Turn { member, size, .. } = turn
  entry = Entry.command(0, if rng.chance(0.7) { "x" } else { "y" })
  match rng.below(12) {
    0..=3 => :append(member, max(size + 1 - rng.below(2), 1), entry)
    4..=5 => :truncate(member, max(size - rng.below(2), 1))
    6 => :save(member, size)
    7..=8 => :elect(member, rng.below(3))
    9..=10 => :restart(member)
    else => :commit(member, size)
  }
}

// Two members commit long logs that mostly differ, again and again. Meanwhile their entries are
// saved, cut, replaced and brought back from disk.
fn rival_logs(edit rng: random.Rng, turn: Turn) -> List<Event> {
  Turn { member, size, .. } = turn
  match rng.below(10) {
    0..=2 if size < 30 => List.filled_by(
      15,
      offset => Event.append(member, size + offset + 1, Entry.command(rng.below(8), "x")),
    )
    0..=2 | 3 => [:save(member, size - rng.below(min(size, 3) + 1))]
    4 => [:truncate(member, rng.between(1, size + 1))]
    5 => [:commit(member, rng.between(0, size))]
    else => [:commit(member, size), :restart(member)]
  }
}

// Each index has one of just three entries, so members keep committing those that they have before.
// They get them again by appends, by snapshots old and new, and from their disks.
fn recurring_rivals(edit rng: random.Rng, turn: Turn) -> List<Event> {
  Turn { member, size, taken } = turn
  match rng.below(14) {
    0..=3 => {
      from = rng.between(1, size + 1)
      List.filled_by(
        min(6, 13 - from),
        offset => Event.append(member, from + offset, Entry.command(rng.below(5) / 2, "x")),
      )
    }
    4..=5 => [:commit(member, rng.between(0, size)), :commit(member, size)]
    6..=7 if size > 0 => [:snapshot(member, "s{taken}", rng.between(1, size))]
    8..=10 if taken > 0 => [:install(member, "s{rng.below(taken)}")]
    11 if taken > 0 => [:save_snapshot(member, "s{rng.below(taken)}")]
    12 => [:save(member, size)]
    else => [:restart(member)]
  }
}
