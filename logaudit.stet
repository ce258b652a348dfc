// Audits the recorded events of a replicated log, and reports where the protocol broke one of its
// safety promises.

pub module

part claims/terms, proofs/logaudit

import ./cluster { Cluster }
import ./entry as entries
import ./event as events
import ./fault as reports
import ./membership as memberships
import ./refusal as refusals
import ./replica as replicas
import ./rules/applying
import ./rules/commits
import ./rules/conflicts
import ./rules/elections
import ./rules/leaders
import ./rules/losses
import ./rules/matching
import ./rules/rules
import ./snapshots { Overlap }

pub type Content = entries.Content
pub type Entry = entries.Entry
pub type Event = events.Event
pub type Fault = reports.Fault
pub type Loss = reports.Loss
pub type Membership = memberships.Membership
pub type NumberedEvent = reports.NumberedEvent
pub type Problem = refusals.Problem
pub type Shortfall = reports.Shortfall
pub type TermState = replicas.TermState
pub type Violation = reports.Violation

// An event that can't have happened, and the number that it would have had.
pub data InvalidEvent { number: Int, problem: Problem }

InvalidEvent is Shown {
  fn text(self) -> Text { "event {@number} is invalid: {@problem}" }
}

// A trace with an invalid event. The faults that came before that event still stand.
pub data InvalidTrace { invalid: InvalidEvent, faults: List<Fault> }

InvalidTrace is Shown {
  fn text(self) -> Text {
    "{@invalid} (after {@faults.size.with_noun("fault", "faults")})"
  }
}

// Returns a trace's faults in order, so the first is the moment when a promise was first broken.
pub fn audit(initial: Membership, trace: [Event]) -> List<Fault> fails InvalidTrace {
  // The faults are exactly those of an Auditor, so all that it claims holds of them too.
  claim if succeeds {
    replay(initial, trace) is some(auditor) and identical(result, auditor.faults)
  }

  // Only a refused event stops the audit, and the faults before it are all kept.
  claim if fails InvalidTrace { invalid, faults } {
    1 <= invalid.number <= trace.size
      and replay(initial, trace[..invalid.number - 1]) is some(auditor)
      and identical(faults, auditor.faults)
      and auditor.refusal(trace[invalid.number - 1]) == invalid.problem
  }

  var auditor = Auditor.new(initial)
  for offset, event in trace {
    invariant identical(replay(initial, trace[..offset]), auditor)

    auditor.record(event) catch invalid { fail InvalidTrace { invalid, faults: auditor.faults } }
  }

  auditor.faults
}

// A member as the events so far leave it. One that is down has only what it saved.
pub data MemberState {
  is_up: Bool,
  current: TermState,
  saved: TermState,
  log: List<Entry>,
  saved_log: List<Entry>,
  membership: Membership,
  leads: Int?,  // The term that it takes itself to be the leader of.
  commit_index: Int,
  applied_index: Int,  // The highest since it started.
}

// Audits a trace one event at a time.
pub type Auditor {
  cluster: Cluster,
  history: List<Event>,
  pub readonly faults: List<Fault>,  // In the order that they happened.
}
  claim @cluster.past.size == @history.size

  // Whatever a member has ever committed is the first entry committed there, or is reported.
  claim reports_conflicts(@cluster, @faults)
  claim every member: Text, term: Int, candidate: Text {
    @cluster.has_voted(member, term, candidate) == @history.has(:vote(member, term, candidate))
  }

  // Two votes for different candidates in a term are reported, whatever came between them.
  claim every member: Text, term: Int, one: Text, other: Text {
    if one != other
        and @history.has(:vote(member, term, one))
        and @history.has(:vote(member, term, other)) {
      @faults.any(fault => elections.is_double_vote(fault.violation, member, term))
    }
  }

  // A term's first leader is one that was elected, and any other is reported.
  claim every term: Int {
    if @cluster.first_leader(term) is some(first) { @history.has(:elect(first, term)) }
  }

  claim every member: Text, term: Int {
    if @history.has(:elect(member, term)) {
      @cluster.first_leader(term) == member
        or @faults.any(fault => elections.is_two_leaders(fault.violation, term))
    }
  }

  // Only a wipe takes a saved snapshot away.
  claim every member: Text, name: Text {
    @cluster.replica(member).saved_snapshots.has(name) == @has_saved(member, name)
  }

  // The faults are in the order of their events, and each cites real ones.
  claim every fault in @faults { fault.cites(@history) }
  claim every i in 1..@faults.size { @faults[i - 1].at <= @faults[i].at }

// Every member starts out running, in term 0, with an empty log.
pub fn Auditor.new(take initial: Membership) -> Auditor {
  claim result.faults.is_empty() and result.committed_size() == 0
  claim every name: Text, index: Int, entry: Entry, term: Int {
    result.is_up(name)
      and result.entry(name, index) is none
      and result.snapshot_entry(name, index) is none
      and not result.won_without(name, index, entry, term)
      and not result.had_loser(name, index, entry)
  }

  Auditor { cluster: Cluster.new(initial), history: [], faults: [] }
}

// Takes the next event. Events are numbered from 1. One that is refused changes nothing, and gets
// no number.
pub fn Auditor.record(edit self, take event: Event) fails InvalidEvent {
  spec overlap = (old @cluster).overlap(old event)

  claim succeeds == (old self).can_happen(old event)
  claim if fails { identical(self, old self) }
  claim if fails InvalidEvent { number, problem } {
    number == @history.size + 1 and @refusal(old event) == problem
  }

  claim if succeeds { identical(@history, old @history + [old event]) }
  claim @faults.size >= old @faults.size and identical(@faults[..old @faults.size], old @faults)
  claim every fault in @faults[old @faults.size..] { fault.at == @history.size }

  // An entry reaches a disk only by that member's save or saved snapshot, and a crash keeps only
  // what has.
  claim if succeeds {
    every name: Text {
      if name == (old event).member() {
        @cluster.replica(name).updates_disk((old @cluster).replica(name), old event, overlap)
      } else {
        identical(@cluster.replica(name), (old @cluster).replica(name))
      }
    }
  }

  // The rest of the member's state follows the event too.
  claim if succeeds {
    name = (old event).member()
    @cluster.replica(name).updates_memory((old @cluster).replica(name), old event, overlap)
      and @cluster.replica(name).updates_term((old @cluster).replica(name), old event, overlap)
      and @cluster.replica(name).updates_progress((old @cluster).replica(name), old event, overlap)
  }

  // No ordinary event saves a brought entry, or puts any after it on the disk.
  claim if succeeds {
    name = (old event).member()
    @cluster.replica(name).leaves_brought_unsaved((old @cluster).replica(name), old event)
  }

  // A wipe empties a disk, and only its member's saves put anything back.
  claim if old event is :wipe(member) { @has_empty_disk(member) }
  claim every name: Text {
    if (old self).has_empty_disk(name)
        and not (name == (old event).member() and (old event).is_save()) {
      @has_empty_disk(name)
    }
  }

  // A snapshot stands for the entries that it was taken of, for good.
  claim if succeeds {
    log = (old @cluster).replica((old event).member()).log.memory.items
    every name: Text {
      @cluster.snapshots.updates_name(old @cluster.snapshots, name, old event, log)
    }
  }

  // A commit stands, whatever is wrong with it, and a different one at its index is reported.
  claim identical(@cluster.committed[..old @cluster.committed.size], old @cluster.committed)
  claim if old event is :commit(member, through) and through >= 0 and (old self).is_up(member) {
    succeeds
  }

  claim if succeeds and old event is (:commit(member, through) | :snapshot(member, _, through)) {
    every index in 1..=through {
      if (old self).entry(member, index) is some(entry) { @accounts_for(index, entry) }
    }
  }

  claim if succeeds and old event is (:commit(member, through) | :snapshot(member, _, through)) {
    every index in (old self).committed_size() + 1..=through {
      if (old self).entry(member, index) is some(entry) {
        @committed_in(index, entry, (old self).commit_term(member))
      }
    }
  }

  claim if succeeds and old event is :install(_, name) {
    every index: Int {
      if (old self).snapshot_entry(name, index) is some(entry) { @accounts_for(index, entry) }
    }
  }

  // The losing entries that a member has committed are remembered for good, and no others are.
  claim if succeeds {
    every name: Text, index: Int, entry: Entry {
      @had_loser(name, index, entry)
        == ((old self).had_loser(name, index, entry)
          or (name == (old event).member() and @loser(name, index) == entry))
    }
  }

  // Each is listed at the first event in which that member commits it.
  claim every name: Text, index: Int, entry: Entry {
    if @had_loser(name, index, entry) and not (old self).had_loser(name, index, entry) {
      @faults[old @faults.size..].any(fault => conflicts.names_loser(fault.violation, index, entry))
    }
  }

  // And no event lists more than one that its member has committed before.
  claim every later in old @faults.size..@faults.size {
    if conflicts.is_repeat(@faults[later].violation, old @cluster, (old event).member()) {
      every i in old @faults.size..later {
        not conflicts.is_repeat(@faults[i].violation, old @cluster, (old event).member())
      }
    }
  }

  // Nothing else becomes committed.
  claim every index in (old self).committed_size() + 1..=@committed_size() {
    old event is (:commit(member, through) | :snapshot(member, _, through))
      and index <= through
      and @cluster.has_copy(member, index)
  }

  // A commit has a leader and a majority's disks behind it, or it's reported as unsupported.
  claim if succeeds and old event is (:commit(member, through) | :snapshot(member, _, through)) {
    commits.has_right(old @cluster, member, through)
      or @faults[old @faults.size..].any(fault => fault.violation is :unsupported_commit(_, _, _))
  }

  // A commit draws a complaint exactly when it breaks a rule.
  claim if succeeds and old event is (:commit(member, through) | :snapshot(member, _, through)) {
    (@faults.size == old @faults.size) == rules.is_safe_commit(old @cluster, member, through)
  }

  // A later term's leader that lacks an entry is reported at its election or at the entry's first
  // commit, whichever is second.
  claim if succeeds {
    name = (old event).member()
    @cluster.replica(name)
      .updates_wins((old @cluster).replica(name), old event, old @cluster.committed.size)
  }

  // Only such an election is held against a member.
  claim every name: Text, index: Int, entry: Entry, term: Int {
    if index > (old self).committed_size() and @won_without(name, index, entry, term) {
      (old self).won_without(name, index, entry, term)
        or (old event is :elect(winner, won)
          and winner == name
          and won > term
          and (old self).entry(name, index) != entry)
    }
  }

  claim if succeeds
      and old event is :elect(member, term)
      and leaders.lacks_committed(old @cluster, member, term) {
    has_blame(@faults[old @faults.size..], member)
  }

  claim if succeeds and old event is (:commit(member, through) | :snapshot(member, _, through)) {
    every name: Text {
      if leaders.was_lacking(old @cluster, name, member, through)
          or leaders.is_lacking(old @cluster, name, member, through) {
        has_blame(@faults[old @faults.size..], name)
      }
    }
  }

  // An election draws a complaint exactly when it breaks a rule.
  claim if succeeds and old event is :elect(member, term) {
    (@faults.size == old @faults.size) == rules.is_safe_election(old @cluster, member, term)
      and (elections.has_votes(old @cluster, member, term)
        or @faults[old @faults.size..].any(
          fault => fault.violation is :unsupported_election(_, _, _, _)
        ))
  }

  // So does an install.
  claim if succeeds and old event is :install(member, _) and overlap is some(found) {
    (@faults.size == old @faults.size) == rules.is_safe_install(old @cluster, member, found)
  }

  // A compaction is reported exactly when no snapshot that its member has saved reaches that far.
  claim if succeeds and old event is :compact(member, through) {
    if through == 0 or (old self).has_saved_through(member, through) {
      @faults.size == old @faults.size
    } else {
      @faults.size == old @faults.size + 1
        and @faults[old @faults.size].violation == :unsafe_compaction(member, through)
    }
  }

  // A vote is at fault only after a vote for someone else.
  claim if old event is :vote(member, term, candidate) and term >= 0 and (old self).is_up(member) {
    succeeds
      and (@faults.size == old @faults.size or any other: Text {
        other != candidate and (old @history).has(:vote(member, term, other))
      })
  }

  // Removing uncommitted entries is no fault. Only what replaces them can be one.
  claim if old event is :truncate(member, from)
      and not (old @cluster).holds_committed(member, from) {
    @faults.size == old @faults.size
  }

  claim if old event is :append(member, index, entry)
      and not (old @cluster).holds_committed(member, index) {
    every fault in @faults[old @faults.size..] {
      fault.violation is :log_mismatch(_, _, _, _)
        and matching.is_contradicted(old @cluster, member, index, entry)
    }
  }

  // A truncation, an overwrite, a crash or a wipe is a loss exactly when it takes an entry that its
  // member had to keep. An install that takes one is a loss too.
  claim if succeeds and losses.loses_entry(old @cluster, old event) {
    has_loss(@faults[old @faults.size..], (old event).member())
  } else if old event is (:truncate(_, _) | :append(_, _, _) | :crash(_) | :restart(_) | :wipe(_)) {
    every fault in @faults[old @faults.size..] {
      old event is :append(_, _, _) and fault.violation is :log_mismatch(_, _, _, _)
    }
  }

  // Whatever that rule says, no event takes a committed entry's last copy without a word.
  claim every index in 1..=old @cluster.committed.size {
    if (old self).has_any_copy(index) and not @has_any_copy(index) {
      has_loss(@faults[old @faults.size..], (old event).member())
    }
  }

  // And a wipe that leaves a copy of each draws no complaint.
  claim if old event is :wipe(_) and @faults.size > old @faults.size {
    any index in 1..=@committed_size() {
      (old self).has_any_copy(index) and not @has_any_copy(index)
    }
  }

  // An append or an apply draws a complaint exactly when it breaks a rule, and the rest never do.
  claim if succeeds and old event is :append(member, index, entry) {
    (@faults.size == old @faults.size)
      == ((old self).entry(member, index) == entry
        or not (losses.loses_entry(old @cluster, old event)
          or matching.is_contradicted(old @cluster, member, index, entry)))
  }

  claim if succeeds and old event is :apply(member, index) {
    (@faults.size == old @faults.size) == applying.is_safe(old @cluster, member, index)
  }

  claim if old event is (:see_term(_, _)
      | :save_vote(_, _, _)
      | :save(_, _)
      | :save_snapshot(_, _)) {
    @faults.size == old @faults.size
  }

  number = @history.size + 1
  if refusals.refusal(@cluster, event) is some(problem) { fail InvalidEvent { number, problem } }

  proof if event is :compact(member, through) { @reach_decides(member, through) }
  findings = rules.judge(@cluster, event)
  spec before = @cluster
  @cluster.advance(event, number)
  proof losses.last_copies_are_needed(before, @cluster, event, overlap)
  proof saves_last_until_a_wipe(@history, event)
  @history.push(event)
  @faults.append(findings.map(finding => finding.to_fault(@history, @cluster.snapshots)))
  prove every i, finding in findings {
    identical(@faults[old @faults.size + i].violation, finding.violation)
  }

  prove every member: Text, term: Int {
    if (old @faults).any(fault => elections.is_double_vote(fault.violation, member, term))
        or (old event is :vote(voter, when, candidate)
          and voter == member
          and when == term
          and elections.is_second_vote(before, member, term, candidate)) {
      @faults.any(fault => elections.is_double_vote(fault.violation, member, term))
    }
  }

  proof losers_are_listed(before, @cluster, old event, overlap, findings)
  proof conflicts_stay_reported(
    before,
    @cluster,
    (old event).member(),
    findings,
    old @faults,
    @faults,
  )
  proof @accounts_for_commits(old self, old event, overlap)
  proof @remembers_losers(old self, (old event).member())
  proof if old event is :wipe(member) and findings.size > 0 {
    losses.wipe_takes_last_copy(before, @cluster, member)
  }
}

// Returns a copy of a member's state, with both of its logs.
pub fn Auditor.member(self, name: Str) -> MemberState {
  replica = @cluster.replica(name)
  MemberState {
    is_up: replica.is_up,
    current: replica.current,
    saved: replica.saved,
    log: replica.log.memory.map(stored => stored.entry.value),
    saved_log: replica.log.disk.map(stored => stored.entry.value),
    membership: @cluster.membership(replica),
    leads: replica.leadership?.term,
    commit_index: replica.commit_index,
    applied_index: replica.applied?.index else 0,
  }
}

// The first entry that any member committed at an index.
pub fn Auditor.committed(self, index: Int) -> Entry? {
  if index < 1 { none } else { (try @cluster.committed.get(index - 1)).entry.value }
}
