// Draws ways for a member to lose and regain a long log, and times 500 rounds of each, with and
// without early conflicts. Whatever the member does, the conflicts have to cost little.

import logaudit { Auditor, Entry, Event, Membership }
import random

const draws = 80
const entries_at_start = 50_000
const rounds = 500
const entries_per_round = 20

// What c does at the end of a round, in which a and b have stored the next entries.
type Step =
  | restart
  | wipe
  | append
  | save
  | take
  | leader_takes
  | save_latest
  | install_first
  | install_latest
  | commit_first
  | commit_all
  | elect

data Run { auditor: Auditor, size: Int = 0, latest: Text = "first" }

fn entry(index: Int) -> Entry { Entry.command(1, "x{index}") }

fn Run.grow(edit self, count: Int, holders: [Text]) {
  for index in @size + 1..=@size + count {
    for name in holders {
      @auditor.record(:append(name, index, entry(index)))
      @auditor.record(:save(name, index))
    }

    @auditor.record(:commit("a", index))
  }

  @size += count
}

// A step that c's log is too short for is refused, and so is left out.
fn Run.follow(edit self, step: Step) {
  name = "s{@size}"
  events: List<Event> = match step {
    :restart => [:restart("c")]
    :wipe => [:wipe("c"), :restart("c")]
    :append => List.filled_by(entries_per_round, offset => {
      index = @size - entries_per_round + offset + 1
      Event.append("c", index, entry(index))
    })
    :save => [:save("c", @size)]
    :take => [:snapshot("c", name, @size)]
    :leader_takes => [:snapshot("a", name, @size)]
    :save_latest => [:save_snapshot("c", @latest)]
    :install_first => [:install("c", "first")]
    :install_latest => [:install("c", @latest)]
    :commit_first => [:commit("c", entries_per_round)]
    :commit_all => [:commit("c", @size)]
    :elect => [:elect("c", 1)]
  }

  for event in events {
    @auditor.record(event) catch _ { return }
    if event is :snapshot(_, taken, _) { @latest = taken }
  }
}

// An outsider is the first to commit, and has entries of its own term at the indexes `from..=to`.
data Conflicts { from: Int, to: Int, term: Int }

fn time(steps: [Step], conflicts: Conflicts?) -> Duration {
  var run = Run { auditor: Auditor.new(Membership.of(["a", "b", "c"])) }
  if conflicts is some(Conflicts { from, to, term }) {
    for index in 1..=to {
      own = if index < from { entry(index) } else { Entry.command(term, "rival") }
      run.auditor.record(:append("d", index, own))
    }

    run.auditor.record(:commit("d", to))
  }

  for voter in ["a", "b"] { run.auditor.record(:vote(voter, 1, "a")) }
  run.auditor.record(:elect("a", 1))
  run.grow(entries_at_start, ["a", "b", "c"])
  run.auditor.record(:snapshot("a", "first", entries_per_round))
  run.follow(:take)

  started = Clock.monotonic()
  for _ in 0..rounds {
    run.grow(entries_per_round, ["a", "b"])
    for step in steps { run.follow(step) }
  }

  Clock.monotonic() - started
}

// A busy machine can slow any one run, so both are timed again if the second is too slow.
fn is_quick(steps: [Step], conflicts: Conflicts, usual: Duration) -> Bool {
  for attempt in 0..5 {
    limit = (if attempt == 0 { usual } else { time(steps, none) }) * 3
    if time(steps, conflicts) <= limit { return true }
  }

  false
}

fn main() -> u8 {
  var rng = random.new(1), slow = 0
  for _ in 0..draws {
    steps = rng.sample(Step.all, rng.between(3, 8))
    usual = time(steps, none)
    from = rng.between(1, 2 * entries_per_round)

    // A commit of a later term is no election's fault, so c's elections have to look beyond it.
    one = Conflicts { from, to: from, term: 2 }
    for conflicts in [one, Conflicts { from, to: 10_000, term: 0 }] {
      if is_quick(steps, conflicts, usual) { continue }
      Console.print("{conflicts} make rounds of {steps} slow")
      slow += 1
    }
  }

  Console.print("{slow} of {2 * draws} were slow")
  if slow == 0 { 0 } else { 1 }
}
