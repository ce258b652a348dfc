// Laws about several calls. This file is only here for its proofs, and users can't import it.

import ./logaudit {
  Auditor, Entry, Event, Membership, TermState, audit, has_blame, has_conflict, has_loss, replay,
}
import ./rules/elections { is_double_vote }

// The arguments of a `commit` and an `elect` event.
pub data CommitEvent { member: Text, through: Int }
pub data ElectEvent { member: Text, term: Int }

// However long a trace is, its audit has each index where two of its events commit different
// entries.
pub proof fn audit_reports_conflicts(
  initial: Membership,
  trace: [Event],
  one: Int,
  other: Int,
  index: Int,
) {
  require 0 <= one < trace.size, 0 <= other < trace.size

  claim if audit(initial, trace) returns faults
      and committed_by(initial, trace[..one], trace[one], index) is some(first)
      and committed_by(initial, trace[..other], trace[other], index) is some(second)
      and first != second {
    has_conflict(faults, index)
  }

  replay_accounts_for(initial, trace, one, index)
  replay_accounts_for(initial, trace, other, index)
}

// The entry that an event commits at an index, after these earlier events.
pub spec fn committed_by(
  initial: Membership,
  earlier: [Event],
  event: Event,
  index: Int,
) -> Entry? {
  if event is :install(_, name) {
    return (try replay(initial, earlier)).snapshot_entry(name, index)
  }

  :commit(member, through) | :snapshot(member, _, through) = event else return none
  if index <= through { (try replay(initial, earlier)).entry(member, index) } else { none }
}

proof fn replay_accounts_for(initial: Membership, trace: [Event], offset: Int, index: Int) {
  require 0 <= offset < trace.size

  claim if replay(initial, trace) is some(auditor)
      and committed_by(initial, trace[..offset], trace[offset], index) is some(entry) {
    auditor.accounts_for(index, entry)
  }

  if offset < trace.size - 1 {
    replay_accounts_for(initial, trace[..trace.size - 1], offset, index)
  }
}

// It also has each member that votes for two candidates in a term.
pub proof fn audit_reports_double_votes(initial: Membership, trace: [Event]) {
  claim if audit(initial, trace) returns faults {
    every member: Text, term: Int, one: Text, other: Text {
      if one != other
          and trace.has(:vote(member, term, one))
          and trace.has(:vote(member, term, other)) {
        faults.any(fault => is_double_vote(fault.violation, member, term))
      }
    }
  }
}

// Unless it has a loss, each committed entry is still in some member's log at the end of the trace.
pub proof fn audit_reports_losses(initial: Membership, trace: [Event], index: Int) {
  claim if audit(initial, trace) returns faults
      and replay(initial, trace) is some(auditor)
      and 1 <= index <= auditor.committed_size() {
    auditor.has_any_copy(index) or any member: Text { has_loss(faults, member) }
  }

  replay_keeps_copy(initial, trace, index)
}

proof fn replay_keeps_copy(initial: Membership, trace: [Event], index: Int) {
  claim if replay(initial, trace) is some(auditor) and 1 <= index <= auditor.committed_size() {
    auditor.has_any_copy(index) or any member: Text { has_loss(auditor.faults, member) }
  }

  if trace.size > 0 { replay_keeps_copy(initial, trace[..trace.size - 1], index) }
}

// Its faults are in order, and each cites real events of the trace, ending with its own.
pub proof fn audit_cites_the_trace(initial: Membership, trace: [Event]) {
  claim if audit(initial, trace) returns faults {
    (every fault in faults { fault.cites(trace) })
      and every i in 1..faults.size { faults[i - 1].at <= faults[i].at }
  }
}

// Two different entries that are committed at one index are reported, whatever came before the
// first commit or between the two.
pub fn conflicts_are_reported(
  edit auditor: Auditor,
  first: CommitEvent,
  between: [Event],
  second: CommitEvent,
  index: Int,
) -> ProofOnly<Bool> {
  require 1 <= index <= min(first.through, second.through)

  claim if succeeds { result }

  spec one = auditor.entry(first.member, index)
  auditor.record(:commit(first.member, first.through))
  for event in between {
    invariant if one is some(entry) { auditor.accounts_for(index, entry) }

    auditor.record(event) catch _ { continue }
  }

  spec other = auditor.entry(second.member, index)
  auditor.record(:commit(second.member, second.through))
  proof_only(one is none or other is none or one == other or has_conflict(auditor.faults, index))
}

// If a leader is elected without an entry, and an earlier term is then the first to commit it, that
// commit reports the leader, whatever came between the two.
pub fn late_commits_are_reported(
  edit auditor: Auditor,
  election: ElectEvent,
  between: [Event],
  commit: CommitEvent,
  index: Int,
) -> ProofOnly<Bool> {
  require 1 <= index <= commit.through

  claim if succeeds { result }

  spec held = auditor.entry(election.member, index)
  auditor.record(:elect(election.member, election.term))
  for event in between {
    invariant index <= auditor.committed_size() or every entry: Entry, term: Int {
      if held != entry and term < election.term {
        auditor.won_without(election.member, index, entry, term)
      }
    }

    auditor.record(event) catch _ { continue }
  }

  spec committed = auditor.entry(commit.member, index)
  spec is_lost = index > auditor.committed_size()
    and auditor.commit_term(commit.member) < election.term
    and committed is not none
    and held != committed
  known = auditor.faults.size
  prove not is_lost or auditor.was_lacking(election.member, commit.member, commit.through)
  auditor.record(:commit(commit.member, commit.through))
  proof_only(not is_lost or has_blame(auditor.faults[known..], election.member))
}

// The same in the other order, where it's the election that reports the leader.
pub fn late_elections_are_reported(
  edit auditor: Auditor,
  commit: CommitEvent,
  between: [Event],
  election: ElectEvent,
  index: Int,
) -> ProofOnly<Bool> {
  require 1 <= index <= commit.through

  claim if succeeds { result }

  spec committed = auditor.entry(commit.member, index)
  spec term = auditor.commit_term(commit.member)
  spec is_first = index > auditor.committed_size()
  auditor.record(:commit(commit.member, commit.through))
  for event in between {
    invariant if is_first and committed is some(entry) { auditor.committed_in(index, entry, term) }

    auditor.record(event) catch _ { continue }
  }

  spec is_lost = is_first
    and term < election.term
    and committed is not none
    and auditor.entry(election.member, index) != committed
  known = auditor.faults.size
  prove not is_lost or auditor.lacks_committed(election.member, election.term)
  auditor.record(:elect(election.member, election.term))
  proof_only(not is_lost or has_blame(auditor.faults[known..], election.member))
}

// Once a member has applied an index, it can't apply that one or a lower one without a complaint,
// whatever came between the two, short of its own crash or wipe.
pub fn repeated_applies_are_reported(
  edit auditor: Auditor,
  member: Text,
  index: Int,
  between: [Event],
  again: Int,
) -> Bool {
  require again <= index
  require not between.has(:crash(member)), not between.has(:restart(member))
  require not between.has(:wipe(member))

  claim if succeeds { result }

  auditor.record(:apply(member, index))
  for event in between {
    invariant auditor.applied_index(member) >= index

    auditor.record(event) catch _ { continue }
  }

  known = auditor.faults.size
  auditor.record(:apply(member, again))
  auditor.faults.size > known
}

// What `member` returns after a crash is what it said was saved before, no more and no less.
pub fn crashes_take_only_the_unsaved(
  edit auditor: Auditor,
  member: Text,
  restarts: Bool,
) -> ProofOnly<Bool> {
  require auditor.member(member).is_up

  claim succeeds and result

  before = auditor.member(member)
  auditor.record(if restarts { :restart(member) } else { :crash(member) })
  after = auditor.member(member)
  proof_only(
    after.is_up == restarts
      and identical(after.log, before.saved_log)
      and identical(after.saved_log, before.saved_log)
      and after.current == before.saved
      and after.saved == before.saved
      and after.leads is none
      and after.commit_index == 0
      and after.applied_index == 0
  )
}

// Any member can be wiped, and `member` then says that it's down and remembers nothing.
pub fn wipes_take_everything(edit auditor: Auditor, member: Text) -> Bool {
  claim succeeds and result

  auditor.record(:wipe(member))
  after = auditor.member(member)
  not after.is_up
    and after.log.is_empty()
    and after.saved_log.is_empty()
    and after.current == TermState { term: 0, vote: none }
    and after.saved == after.current
    and after.leads is none
    and after.commit_index == 0
    and after.applied_index == 0
}

// Whatever a member had saved before a wipe, and whatever it appends or installs afterward, until
// it saves again none of its entries counts toward a majority, any compaction is reported, and a
// restart leaves it with nothing.
pub fn wiped_saves_are_gone(
  edit auditor: Auditor,
  member: Text,
  between: [Event],
  through: Int,
) -> ProofOnly<Bool> {
  require through >= 1
  proved require every event in between { event.member() != member or not event.is_save() }

  claim if succeeds { result }

  auditor.record(:wipe(member))
  for event in between {
    invariant auditor.has_empty_disk(member)

    auditor.record(event) catch _ { continue }
  }

  spec counts = any index: Int { auditor.counts(member, index) }
  known = auditor.faults.size
  auditor.record(:compact(member, through))
  is_reported = auditor.faults.get(known)?.violation == :unsafe_compaction(member, through)

  auditor.record(:restart(member))
  after = auditor.member(member)
  proof_only(
    not counts
      and is_reported
      and after.log.is_empty()
      and after.current == TermState { term: 0, vote: none }
  )
}

// A member installs a snapshot that it hasn't saved, and that brings the entry at an index.
// Whatever it saves or appends after that, neither that entry nor any later one counts toward a
// majority, or reaches the disk that a crash would leave it with.
pub fn brought_entries_need_a_snapshot(
  edit auditor: Auditor,
  member: Text,
  name: Text,
  index: Int,
  between: [Event],
) -> ProofOnly<Bool> {
  proved require not auditor.has_saved(member, name)
  proved require auditor.snapshot_entry(name, index) is some(entry)
    and auditor.entry(member, index) != entry
  proved require every event in between { event.member() != member or event.is_ordinary_at(index) }

  claim if succeeds { result }

  spec before = auditor
  proof auditor.install_brings(member, name, index)
  auditor.record(:install(member, name))
  for event in between {
    invariant auditor.needs_snapshot(member, index)
      and auditor.wrote_only_before(before, member, index)

    auditor.record(event) catch _ { continue }
  }

  proof_only(
    auditor.wrote_only_before(before, member, index)
      and every later: Int { later < index or not auditor.counts(member, later) }
  )
}

// A vote is the one that `member` returns, unless its term is already over.
pub fn old_votes_change_nothing(
  edit auditor: Auditor,
  member: Text,
  term: Int,
  candidate: Text,
) -> Bool {
  claim if succeeds { result }

  before = auditor.member(member).current
  auditor.record(:vote(member, term, candidate))
  auditor.member(member).current
    == if term < before.term { before } else { TermState { term, vote: candidate } }
}
