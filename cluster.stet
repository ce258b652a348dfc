// The state of all the members together, after some events.

import ./entry { Commit, Entry }
import ./event { Event }
import ./log { Stored, first_difference, is_common_size, is_change, is_latest }
import ./membership { Membership }
import ./replica { Replica }
import ./snapshots { Overlap, Snapshots }

pub data Ballot { voter: Text, candidate: Text, at: Int }
pub data Election { member: Text, at: Int }

pub type Cluster {
  pub readonly initial: Membership,
  pub readonly replicas: Map<Text, Replica> = Map(),
  ballots: Map<Int, List<Ballot>> = Map(),  // By term, without repeats. A crash doesn't erase them.
  pub readonly leaders: Map<Int, Election> = Map(),  // The first of each term.
  // The first commit at each index, whether or not it was supported. It's never replaced.
  pub readonly committed: List<Commit> = [],
  pub readonly snapshots: Snapshots = Snapshots.new(),
  // The log of each event's member, as that event left it.
  pub readonly past: ProofOnly<List<List<Stored>>> = proof_only([]),
}
  claim every _, replica in @replicas {
    replica.commit_index <= @committed.size and replica.agrees_with(@committed)
  }
  claim every _, replica in @replicas { replica.tracks_wins(@committed.size) }
  claim every _, replica in @replicas {
    @snapshots.is_at(replica.shortcuts.place, replica.log.memory.items)
  }
  claim @snapshots.are_sound(@past, @committed)
  claim every _, replica in @replicas { replica.knows_reach(@snapshots) }
  claim every _, replica in @replicas { replica.goes_back(@past) }
  claim every _, replica in @replicas { replica.tracks_losers(@past, @committed) }

// Stands for any member that has had no events.
const unseen: Replica = Replica.new()

pub fn Cluster.new(take initial: Membership) -> Cluster { Cluster { initial } }

pub fn Cluster.replica(self, member: Str) -> read Replica { @replicas.get(member) else unseen }

// The membership in force for a member is the latest in its own log, committed or not.
pub fn Cluster.membership(self, replica: Replica) -> Membership {
  claim if replica.log.memory.items.any(stored => is_change(stored)) {
    is_latest(replica.log.memory.items, result)
  } else {
    identical(result, @initial)
  }

  (membership, _) = replica.log.latest_membership() else return @initial
  membership
}

// The members that have saved an entry, including any that are down.
pub fn Cluster.savers(self, index: Int, entry: Entry) -> List<Text> {
  claim every name: Text { result.has(name) == @counts(name, index, entry) }

  var names = List<Text>()
  for name, replica in @replicas {
    if replica.log.has_saved(index, entry) { names.push(name) }
  }

  names
}

// How the snapshot that an event installs or saves compares with its member's log.
pub fn Cluster.find_overlap(self, event: Event) -> Overlap? {
  claim identical(result, @overlap(event))

  :install(member, name) | :save_snapshot(member, name) = event else return none
  snapshot = try @snapshots.get(name)
  replica = @replica(member)
  Overlap { snapshot, size: snapshot.shared_with(replica.log.memory, replica.shortcuts.place) }
}

pub fn Cluster.ballots_in(self, term: Int) -> [Ballot] { @ballots.get(term) else [] }

pub fn Cluster.has_voted(self, voter: Str, term: Int, candidate: Str) -> Bool {
  @ballots_in(term).any(ballot => ballot.voter == voter and ballot.candidate == candidate)
}

// Follows an event that `refusal` has accepted.
pub fn Cluster.advance(edit self, event: Event, number: Int) {
  spec member = event.member()
  spec was = (old self).replica(member)
  spec named = (old self).overlap(event)

  require if event is :snapshot(_, name, _) { @snapshots.get(name) is none }
  proved require number == @past.size + 1

  claim @past.size == number
  claim @replica(member).trail.losers.gains_conflicts(
    was.trail.losers,
    @replica(member).log.memory.items,
    @replica(member).commit_index,
    @committed,
  )

  claim @replica(member).updates_committed((old self).replica(member), event)
  claim @replica(member).updates_disk((old self).replica(member), event, named)
  claim @replica(member).updates_memory((old self).replica(member), event, named)
  claim @replica(member).updates_term((old self).replica(member), event, named)
  claim @replica(member).updates_progress((old self).replica(member), event, named)
  claim @replica(member).updates_wins((old self).replica(member), event, old @committed.size)
  claim @replica(member).leaves_brought_unsaved((old self).replica(member), event)
  claim @replica(member).updates_snapshots((old self).replica(member), event, named)
  claim every name: Text {
    @snapshots.updates_name(
      old @snapshots,
      name,
      event,
      (old self).replica(member).log.memory.items,
    )
  }

  claim every other: Text {
    other == member or identical(@replicas.get(other), (old @replicas).get(other))
  }

  claim every voter: Text, term: Int, candidate: Text {
    @has_voted(voter, term, candidate)
      == ((old self).has_voted(voter, term, candidate) or event == :vote(voter, term, candidate))
  }

  claim every term: Int {
    @first_leader(term)
      == if event is :elect(leader, won) and won == term {
        (old self).first_leader(term) else leader
      } else {
        (old self).first_leader(term)
      }
  }

  claim @committed.size == max(old @committed.size, @replica(member).commit_index)
  claim @committed.size == old @committed.size
    or (event is (:commit(_, through) | :snapshot(_, _, through)) and @committed.size <= through)
  claim identical(@committed[..old @committed.size], old @committed)
  claim every i in old @committed.size..@committed.size {
    identical(@committed[i].entry, @replica(member).log.memory.items[i].entry)
      and @committed[i].term == (old self).replica(member).commit_term()
  }

  overlap = @find_overlap(event)
  if event is :vote(voter, term, candidate) and not @has_voted(voter, term, candidate) {
    @ballots.get_or_insert(term, []).push(Ballot { voter, candidate, at: number })
  }

  if event is :elect(leader, term) and not @leaders.has(term) {
    @leaders[term] = Election { member: leader, at: number }
  }

  edit replica = @replicas.get_or_insert_by(event.member(), () => Replica.new())
  replica.advance(event, number, @committed, overlap)
  proof replica.stays_at_place(was, overlap, @snapshots)
  prove replica.knows_reach(@snapshots)
  prove replica.commit_index <= @committed.size or event is (:commit(_, _) | :snapshot(_, _, _))
  add_first_commits(edit @committed, event.member(), replica, number)
  spec log = replica.log.memory.items
  @past = proof_only(@past + [log])
  proof replica.still_goes_back(was, event, overlap, old @past)
  proof was.outlasts(old @past, old @committed, log, @committed)
  replica.compare_with(@committed, @past)
  proof @snapshots.outlast(old @past, old @committed, log, @committed)
  if event is :snapshot(_, name, through) {
    spec taker = replica
    replica.add_snapshot(edit @snapshots, name, through, number)
    proof @snapshots.admit(old @snapshots, name, log, taker.shortcuts.agreement, @past, @committed)
  }

  prove @snapshots.extends(old @snapshots)
  prove every name, other in @replicas {
    @snapshots.is_at(other.shortcuts.place, other.log.memory.items)
  } by {
    if name != member {
      @snapshots.still_has_place(old @snapshots, other.shortcuts.place, other.log.memory.items)
    }
  }

  prove every _, other in @replicas { other.knows_reach(@snapshots) } by {
    prove other.knows_reach(old @snapshots)
    other.still_knows_reach(old @snapshots, @snapshots)
  }

  prove every name, other in @replicas {
    other.goes_back(@past)
      and other.tracks_losers(@past, @committed)
      and other.agrees_with(@committed)
  } by {
    if name != member {
      prove (old @replicas).has(name) and identical(other, (old @replicas)[name])
      prove other.goes_back(old @past)
      prove other.tracks_losers(old @past, old @committed)
      prove other.agrees_with(old @committed)
      other.outlasts(old @past, old @committed, log, @committed)
    }
  }
}

// Adds whatever the member has committed that nobody had before.
fn add_first_commits(edit committed: List<Commit>, member: Str, replica: Replica, at: Int) {
  claim committed.size == max(old committed.size, replica.commit_index)
  claim identical(committed[..old committed.size], old committed)
  claim every i in old committed.size..committed.size {
    identical(committed[i].entry, replica.log.memory.items[i].entry)
      and committed[i].term == replica.commit_term()
  }

  for offset in committed.size..replica.commit_index {
    stored = replica.log.memory.at(offset)
    committed.push(Commit {
      member,
      entry: stored.entry,
      term: replica.commit_term(),
      at,
      appended_at: stored.appended_at,
    })
  }
}

// What `find_overlap` returns, by comparing the log and the snapshot from their start.
pub spec fn Cluster.overlap(self, event: Event) -> Overlap? {
  claim if event is (:install(_, name) | :save_snapshot(_, name)) {
    identical(result?.snapshot, @snapshots.get(name))
  } else {
    result is none
  }

  claim if result is some(found) {
    is_common_size(
      @replica(event.member()).log.memory.items,
      found.snapshot.copies.items,
      found.size,
    )
  }

  :install(member, name) | :save_snapshot(member, name) = event else return none
  snapshot = try @snapshots.get(name)
  Overlap {
    snapshot,
    size: first_difference(@replica(member).log.memory.items, snapshot.copies.items),
  }
}

pub spec fn Cluster.first_leader(self, term: Int) -> Text? { @leaders.get(term)?.member }

pub spec fn Cluster.has_on_disk(self, member: Str, index: Int, entry: Entry) -> Bool {
  disk = @replica(member).log.disk.items
  1 <= index <= disk.size and disk[index - 1].entry.value == entry
}

// A member's log has the entry that was committed at this index, saved or not.
pub spec fn Cluster.has_copy(self, member: Str, index: Int) -> Bool {
  1 <= index <= @committed.size
    and @replica(member).log.holds(index, @committed[index - 1].entry.value)
}

// A member's log has a committed entry at this index or a later one.
pub spec fn Cluster.holds_committed(self, member: Str, from: Int) -> Bool {
  any i in 0..@committed.size {
    i + 1 >= from and @replica(member).log.holds(i + 1, @committed[i].entry.value)
  }
}

// The member has saved this entry, and hasn't truncated it since.
pub spec fn Cluster.counts(self, member: Str, index: Int, entry: Entry) -> Bool {
  @has_on_disk(member, index, entry) and index <= @replica(member).log.saved
}

// The copies of a member's entry that count are a majority of its membership, and of both groups if
// that is joint.
pub spec fn Cluster.is_backed(self, member: Str, index: Int) -> Bool {
  membership = @membership(@replica(member))
  entry = @replica(member).log.memory.items[index - 1].entry.value
  @most_count(membership.voters, index, entry)
    and (membership.outgoing.is_empty() or @most_count(membership.outgoing, index, entry))
}

spec fn Cluster.most_count(self, voters: Set<Text>, index: Int, entry: Entry) -> Bool {
  2 * voters.keys().count(voter => @counts(voter, index, entry)) > voters.size
}

// A majority among the savers of a member's entry is just what `is_backed` asks for.
pub proof fn Cluster.savers_decide(self, member: Str, index: Int, savers: [Text]) {
  require 1 <= index <= @replica(member).log.memory.size
  require every name: Text {
    savers.has(name)
      == @counts(name, index, @replica(member).log.memory.items[index - 1].entry.value)
  }

  claim @membership(@replica(member)).is_majority(savers) == @is_backed(member, index)
}
