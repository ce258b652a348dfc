// Draws ways for a member to lose and regain a long log, and times 500 rounds of each, with and
// without early conflicts. Whatever the member does, the conflicts have to cost little.

import logaudit { Auditor, Entry, Event }
import random
import ./shared/runs { entries_per_round, entry, replicate, run_round, three_members, win }
import ./shared/timing { is_quick }

const draws = 80
const attempts = 5
const entries_at_start = 50_000
const rounds = 500

// What c does at the end of a round, in which a and b have stored the next entries.
type Step =
  | restart
  | wipe
  | append
  | save
  | take
  | leader_takes
  | save_latest
  | install_first
  | install_latest
  | commit_first
  | commit_all
  | elect

data Run { auditor: Auditor, size: Int = entries_at_start, latest: Text = "first" }

// A step that c's log is too short for is refused, and so is left out.
fn Run.follow(edit self, step: Step) {
  name = "s{@size}"
  events: List<Event> = match step {
    :restart => [:restart("c")]
    :wipe => [:wipe("c"), :restart("c")]
    :append => List.filled_by(entries_per_round, offset => {
      index = @size - entries_per_round + offset + 1
      Event.append("c", index, entry(index))
    })
    :save => [:save("c", @size)]
    :take => [:snapshot("c", name, @size)]
    :leader_takes => [:snapshot("a", name, @size)]
    :save_latest => [:save_snapshot("c", @latest)]
    :install_first => [:install("c", "first")]
    :install_latest => [:install("c", @latest)]
    :commit_first => [:commit("c", entries_per_round)]
    :commit_all => [:commit("c", @size)]
    :elect => [:elect("c", 1)]
  }

  for event in events {
    @auditor.record(event) catch _ { return }
    if event is :snapshot(_, taken, _) { @latest = taken }
  }
}

// An outsider is the first to commit, and has entries of its own term at the indexes `from..=to`.
data Conflicts { from: Int, to: Int, term: Int }

fn time(steps: [Step], conflicts: Conflicts?) -> Duration {
  var run = Run { auditor: three_members() }
  if conflicts is some(Conflicts { from, to, term }) {
    for index in 1..=to {
      own = if index < from { entry(index) } else { Entry.command(term, "rival") }
      run.auditor.record(:append("d", index, own))
    }

    run.auditor.record(:commit("d", to))
  }

  win(edit run.auditor, "a", 1, "b")
  replicate(edit run.auditor, ["a", "b", "c"], 1, entries_at_start)
  run.auditor.record(:snapshot("a", "first", entries_per_round))
  run.follow(:take)

  started = Clock.monotonic()
  for _ in 0..rounds {
    run.size = run_round(edit run.auditor, run.size)
    for step in steps { run.follow(step) }
  }

  Clock.monotonic() - started
}

fn main() -> u8 {
  var rng = random.new(1), slow = 0
  for _ in 0..draws {
    steps = rng.sample(Step.all, rng.between(3, 8))
    usual = time(steps, none)
    from = rng.between(1, 2 * entries_per_round)

    // A commit of a later term is no election's fault, so c's elections have to look beyond it.
    one = Conflicts { from, to: from, term: 2 }
    for conflicts in [one, Conflicts { from, to: 10_000, term: 0 }] {
      is_cheap =
        is_quick(attempts, usual, () => time(steps, none), limit => time(steps, conflicts) <= limit)
      if is_cheap { continue }
      Console.print("{conflicts} make rounds of {steps} slow")
      slow += 1
    }
  }

  Console.print("{slow} of {2 * draws} were slow")
  if slow == 0 { 0 } else { 1 }
}
