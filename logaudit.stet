// Audits the recorded events of a replicated log, and reports where the protocol broke one of its
// safety promises.
//
// `audit` takes a whole trace, and an Auditor takes one event at a time. This file has those calls,
// and then their types. What they promise about each rule is in claims/promises.stet.

pub module

part claims/promises, claims/terms, proofs/logaudit

import ./cluster { Cluster }
import ./entry as entries
import ./event as events
import ./fault as reports
import ./membership as memberships
import ./refusal as refusals
import ./replica as replicas
import ./rules/applying
import ./rules/commits
import ./rules/conflicts
import ./rules/elections
import ./rules/leaders
import ./rules/losses
import ./rules/matching
import ./rules/rules
import ./snapshots { Overlap }

// Returns a trace's faults in order, so the first is the moment when a promise was first broken.
pub fn audit(initial: Membership, trace: [Event]) -> List<Fault> fails InvalidTrace {
  // The faults are exactly those of an Auditor, so all that it claims holds of them too.
  claim if succeeds {
    replay(initial, trace) is some(auditor) and identical(result, auditor.faults)
  }

  // Only a refused event stops the audit, and the faults before it are all kept.
  claim if fails InvalidTrace { invalid, faults } {
    1 <= invalid.number <= trace.size
      and replay(initial, trace[..invalid.number - 1]) is some(auditor)
      and identical(faults, auditor.faults)
      and auditor.refusal(trace[invalid.number - 1]) == invalid.problem
  }

  var auditor = Auditor.new(initial)
  for offset, event in trace {
    invariant identical(replay(initial, trace[..offset]), auditor)

    auditor.record(event) catch invalid { fail InvalidTrace { invalid, faults: auditor.faults } }
  }

  auditor.faults
}

// Audits a trace one event at a time.
pub type Auditor {
  cluster: Cluster,
  history: List<Event>,
  pub readonly faults: List<Fault>,  // In the order that they happened.
}
  claim @cluster.past.size == @history.size
  claim knows_saved_snapshots(@cluster, @history), knows_votes(@cluster, @history)
  claim reports_double_votes(@history, @faults), reports_two_leaders(@cluster, @history, @faults)
  claim reports_conflicts(@cluster, @faults)

  // The faults are in the order of their events, and each cites real ones.
  claim every fault in @faults { fault.cites(@history) }
  claim every i in 1..@faults.size { @faults[i - 1].at <= @faults[i].at }

// Every member starts out running, in term 0, with an empty log.
pub fn Auditor.new(take initial: Membership) -> Auditor {
  claim result.faults.is_empty() and result.committed_size() == 0
  claim every name: Text, index: Int, entry: Entry, term: Int {
    result.is_up(name)
      and result.entry(name, index) is none
      and result.snapshot_entry(name, index) is none
      and not result.won_without(name, index, entry, term)
      and not result.had_loser(name, index, entry)
  }

  Auditor { cluster: Cluster.new(initial), history: [], faults: [] }
}

// Takes the next event. Events are numbered from 1. One that is refused changes nothing, and gets
// no number.
pub fn Auditor.record(edit self, take event: Event) fails InvalidEvent {
  // Only an event that can't have happened is refused. A bad commit or vote is a fault instead.
  claim succeeds == (old self).can_happen(old event)
  claim if old event is (:commit(member, index_or_term) | :vote(member, index_or_term, _)) {
    succeeds or index_or_term < 0 or not (old self).is_up(member)
  }

  claim if fails { identical(self, old self) }
  claim if fails InvalidEvent { number, problem } {
    number == @history.size + 1 and @refusal(old event) == problem
  }

  // The event joins the history. No fault is withdrawn, and any new ones are this event's.
  claim if succeeds { identical(@history, old @history + [old event]) }
  claim @faults.size >= old @faults.size and identical(@faults[..old @faults.size], old @faults)
  claim every fault in @faults[old @faults.size..] { fault.at == @history.size }

  // claims/promises.stet spells out each rule.
  claim if succeeds {
    Step { before: old self, event: old event, after: self }.meets_every_rule()
  }

  number = @history.size + 1
  if refusals.refusal(@cluster, event) is some(problem) { fail InvalidEvent { number, problem } }

  proof if event is :compact(member, through) { @reach_decides(member, through) }
  findings = rules.judge(@cluster, event)
  spec before = @cluster
  spec overlap = @cluster.overlap(event)
  @cluster.advance(event, number)
  proof losses.last_copies_are_needed(before, @cluster, event, overlap)
  proof saves_last_until_a_wipe(@history, event)
  @history.push(event)
  @faults.append(findings.map(finding => finding.to_fault(@history, @cluster.snapshots)))
  prove every i, finding in findings {
    identical(@faults[old @faults.size + i].violation, finding.violation)
  }

  prove every member: Text, term: Int {
    if (old @faults).any(fault => elections.is_double_vote(fault.violation, member, term))
        or (old event is :vote(voter, when, candidate)
          and voter == member
          and when == term
          and elections.is_second_vote(before, member, term, candidate)) {
      @faults.any(fault => elections.is_double_vote(fault.violation, member, term))
    }
  }

  proof losers_are_listed(before, @cluster, old event, overlap, findings)
  proof conflicts_stay_reported(
    before,
    @cluster,
    (old event).member(),
    findings,
    old @faults,
    @faults,
  )
  proof @accounts_for_commits(old self, old event, overlap)
  proof @remembers_losers(old self, (old event).member())
  proof if old event is :wipe(member) and findings.size > 0 {
    losses.wipe_takes_last_copy(before, @cluster, member)
  }
}

// Returns a copy of a member's state, with both of its logs.
pub fn Auditor.member(self, name: Str) -> MemberState {
  replica = @cluster.replica(name)
  MemberState {
    is_up: replica.is_up,
    current: replica.current,
    saved: replica.saved,
    log: replica.log.memory.map(stored => stored.entry.value),
    saved_log: replica.log.disk.map(stored => stored.entry.value),
    membership: @cluster.membership(replica),
    leads: replica.leadership?.term,
    commit_index: replica.commit_index,
    applied_index: replica.applied?.index else 0,
  }
}

// The first entry that any member committed at an index.
pub fn Auditor.committed(self, index: Int) -> Entry? {
  if index < 1 { none } else { (try @cluster.committed.get(index - 1)).entry.value }
}

// A member as the events so far leave it. One that is down has only what it saved.
pub data MemberState {
  is_up: Bool,
  current: TermState,
  saved: TermState,
  log: List<Entry>,
  saved_log: List<Entry>,
  membership: Membership,
  leads: Int?,  // The term that it takes itself to be the leader of.
  commit_index: Int,
  applied_index: Int,  // The highest since it started.
}

// An event that can't have happened, and the number that it would have had.
pub data InvalidEvent { number: Int, problem: Problem }

InvalidEvent is Shown {
  fn text(self) -> Text { "event {@number} is invalid: {@problem}" }
}

// A trace with an invalid event. The faults that came before that event still stand.
pub data InvalidTrace { invalid: InvalidEvent, faults: List<Fault> }

InvalidTrace is Shown {
  fn text(self) -> Text {
    "{@invalid} (after {@faults.size.with_noun("fault", "faults")})"
  }
}

pub type Content = entries.Content
pub type Entry = entries.Entry
pub type Event = events.Event
pub type Fault = reports.Fault
pub type Loss = reports.Loss
pub type Membership = memberships.Membership
pub type NumberedEvent = reports.NumberedEvent
pub type Problem = refusals.Problem
pub type Shortfall = reports.Shortfall
pub type TermState = replicas.TermState
pub type Violation = reports.Violation
