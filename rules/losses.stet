// The rules against losing a committed entry. Each finds the first entry that its event lost.

import ../cluster { Cluster }
import ../entry { Commit, Entry }
import ../event { Event }
import ../fault { Finding, Loss, Violation }
import ../log { Copies, starts_alike }
import ../replica { Replica }
import ../snapshots { Overlap }
import ../wins { Leadership }

// A search through a log's conflicts costs far more than reading an entry. So in case they're
// dense, a rule reads this many entries between searches.
const batch_size = 256

// A member that hasn't yet heard of the commit's term may be told to truncate by an outdated
// leader, and is right to obey, since the commit didn't rely on it. `term` is the latest that the
// member knows of.
pub fn truncated(cluster: Cluster, member: Str, from: Int, term: Int) -> Finding? {
  claim if not cluster.holds_committed(member, from) { result is none }
  claim (result is not none) == removes_needed(cluster, member, from, term)
  claim if result is some(found) { blames_holder(found.violation, member) }

  replica = cluster.replica(member)
  for index in from..=min(replica.log.memory.size, cluster.committed.size) {
    commit = cluster.committed[index - 1]
    if not replica.log.holds(index, commit.entry.value) { continue }
    should_know = index <= replica.commit_index or term >= commit.term
    if should_know or is_last_copy(cluster, member, index) {
      return lost(member, index, commit, :truncated, replica.log.origin(index))
    }
  }

  none
}

// Losing an unsaved copy is ordinary, as long as there's another.
pub fn crashed(cluster: Cluster, member: Str) -> Finding? {
  claim (result is not none) == has_unsaved_last_copy(cluster, member)
  claim if result is some(found) { blames_holder(found.violation, member) }

  log = cluster.replica(member).log
  index = try first_lost(cluster, member, keeps_disk: true)
  lost(member, index, cluster.committed[index - 1], :last_copy_crashed, log.unsaved_evidence(index))
}

// Replacing a disk is routine, whatever the member had committed, as long as there's another copy
// to catch up from.
pub fn wiped(cluster: Cluster, member: Str) -> Finding? {
  claim (result is not none) == has_last_copy(cluster, member)
  claim if result is some(found) { blames_holder(found.violation, member) }

  log = cluster.replica(member).log
  index = try first_lost(cluster, member, keeps_disk: false)
  lost(member, index, cluster.committed[index - 1], :last_copy_wiped, log.origin(index))
}

// The first committed entry that no log would have if the member lost its memory, and perhaps its
// disk too.
fn first_lost(cluster: Cluster, member: Str, keeps_disk: Bool) -> Int? {
  claim (result is not none)
    == if keeps_disk {
      has_unsaved_last_copy(cluster, member)
    } else {
      has_last_copy(cluster, member)
    }

  log = cluster.replica(member).log
  size = min(log.memory.size, cluster.committed.size)
  var from = skip_spares(cluster, member, if keeps_disk { log.saved } else { 0 })
  while from < size {
    invariant every index in 1..=from { not goes_missing(cluster, member, index, keeps_disk) }

    to = min(from + batch_size, size)
    for index in from + 1..=to {
      invariant every done in 1..index { not goes_missing(cluster, member, done, keeps_disk) }

      entry = cluster.committed[index - 1].entry.value
      if not log.holds(index, entry) { continue }
      if keeps_disk and log.disk.get(index - 1) is some(kept) and kept.entry.value == entry {
        continue
      }

      if is_last_copy(cluster, member, index) { return index }
    }

    from = skip_spares(cluster, member, to)
  }

  none
}

// The member is known to have no last copy from this offset until the one returned. An install can
// bring a long log before every crash or wipe, so those entries mustn't be read.
fn skip_spares(cluster: Cluster, member: Str, from: Size) -> Size {
  claim result >= from and every index in from + 1..=result { is_spare(cluster, member, index) }

  ours = cluster.replica(member)
  var end = ours.agreement.skip_conflicts(from)
  for name, other in cluster.replicas {
    invariant end >= from and every index in from + 1..=end { is_spare(cluster, member, index) }

    if name == member { continue }
    alike = min(ours.place.size, other.place.along(ours.place.line))
    proof shares_copies(cluster, member, name, alike)
    end = max(end, other.agreement.skip_agreed(max(from, alike)))
  }

  end
}

// A leader needs every entry that was committed in an earlier term. One that is elected by late
// votes can't be blamed for what later terms have committed since.
pub fn elected(cluster: Cluster, member: Str, term: Int) -> Finding? {
  claim if lacks_committed(cluster, member, term) {
    result is some(found) and blames_leader(found.violation, member)
  } else {
    result is none
  }

  replica = cluster.replica(member)
  var from = replica.agreement.skip_agreed(0)
  while from < cluster.committed.size {
    to = min(from + batch_size, cluster.committed.size)
    for position, commit in cluster.committed[from..to] {
      index = from + position + 1
      if commit.term < term and not replica.log.holds(index, commit.entry.value) {
        removal = replica.removals.evidence(index, commit.entry.value)
        return lost(member, index, commit, :missing_from_leader(term), removal)
      }
    }

    from = replica.agreement.skip_agreed(to)
  }

  none
}

// The same rule, where the commit comes after the election: an outdated leader commits an entry
// that a later term's leader lacked. Each member is found at most once.
pub fn committed_late(cluster: Cluster, member: Str, through: Int) -> List<Finding> {
  claim every name: Text {
    if was_lacking(cluster, name, member, through) or is_lacking(cluster, name, member, through) {
      result.any(found => blames_leader(found.violation, name))
    }
  }

  claim every found in result { found.violation is :lost_entry(_, _, _, _) }
  claim result.is_empty() == not any name: Text {
    was_lacking(cluster, name, member, through) or is_lacking(cluster, name, member, through)
  }

  committer = cluster.replica(member)
  log = committer.log.memory
  last = min(through, log.size)
  term = committer.commit_term()
  var findings = List<Finding>()
  for name, other in cluster.replicas {
    invariant every done: Text {
      if not _rest.has(done)
          and (was_lacking(cluster, done, member, through)
            or is_lacking(cluster, done, member, through)) {
        findings.any(found => blames_leader(found.violation, done))
      }
    }

    invariant every found in findings { found.violation is :lost_entry(_, _, _, _) }
    invariant findings.is_empty() or any done: Text {
      was_lacking(cluster, done, member, through) or is_lacking(cluster, done, member, through)
    }

    (leadership, index) =
      latest_failure(other, log, cluster.committed.size, last, term) else continue
    findings.push(missing_from(cluster, name, leadership, member, index))
  }

  findings
}

// A leader lacks the entry that a member is the first to commit at this index.
fn missing_from(
  cluster: Cluster,
  name: Str,
  leadership: Leadership,
  member: Str,
  index: Int,
) -> Finding {
  claim blames_leader(result.violation, name)

  committer = cluster.replica(member)
  stored = committer.log.memory.at(index - 1)
  removal = removal_from_leader(cluster.replica(name), leadership, index, stored.entry.value)

  // If the committer is shown losing its copy, it has to be shown getting that back.
  holding: List<Int> = if name == member and removal.any(number => number > stored.appended_at) {
    committer.entry_evidence(index)
  } else {
    [stored.appended_at]
  }

  Finding {
    violation: :lost_entry(name, index, stored.entry.value, :missing_from_leader(leadership.term)),
    earlier: holding + removal + [leadership.elected_at],
  }
}

// The member's most recent election that fails when the entries at the offsets `from..to` are
// committed in this term, and the first index where that one fails.
fn latest_failure(
  replica: Replica,
  log: Copies,
  from: Size,
  to: Int,
  term: Int,
) -> (Leadership, Int)? {
  require to <= log.size

  claim (result is not none) == any index in from + 1..=to {
    replica.wins.lacked(index, log.items[index - 1].entry.value, term)
      or leads_without(replica, index, log.items[index - 1].entry.value, term)
  }

  var latest: (Leadership, Int)? = none
  for index in from + 1..=to {
    failed = failed_election(replica, index, log.at(index - 1).entry.value, term) else continue
    if latest is some((known, _)) and known.elected_at >= failed.elected_at { continue }
    latest = (failed, index)
  }

  latest
}

// A leader of a later term needs the entry when it's elected, and also now if it still leads. The
// election that it leads by is its most recent.
fn failed_election(replica: Replica, index: Int, entry: Entry, term: Int) -> Leadership? {
  if replica.leadership is some(sitting)
      and sitting.term > term
      and not replica.log.holds(index, entry) {
    return sitting
  }

  replica.wins.latest_without(index, entry, term)
}

// How a leader came to lack an entry: by the time of its failed election, or else since.
fn removal_from_leader(
  replica: Replica,
  failed: Leadership,
  index: Int,
  entry: Entry,
) -> List<Int> {
  if replica.wins.latest_without(index, entry, failed.term - 1) == failed {
    replica.removals.evidence(index, entry, before: failed.elected_at)
  } else {
    replica.removals.evidence(index, entry)
  }
}

fn is_last_copy(cluster: Cluster, member: Str, index: Int) -> Bool {
  claim result == no_other_copy(cluster, member, index)

  entry = cluster.committed[index - 1].entry
  prove every name, other in cluster.replicas {
    cluster.has_copy(name, index) == other.log.holds(index, entry.value)
  }

  cluster.replicas.all((name, other) => name == member or not other.log.holds(index, entry.value))
}

fn lost(member: Str, index: Int, commit: Commit, loss: Loss, also: [Int]) -> Finding {
  Finding {
    violation: :lost_entry(member, index, commit.entry.value, loss),
    earlier: [commit.appended_at, commit.at] + also,
  }
}

// The event takes from its member a committed entry that the member had to keep.
pub spec fn loses_entry(cluster: Cluster, event: Event) -> Bool {
  replica = cluster.replica(event.member())
  match event {
    :truncate(member, from) => removes_needed(cluster, member, from, replica.known_term())
    :append(member, index, entry) => not replica.log.holds(index, entry)
      and removes_needed(cluster, member, index, max(replica.known_term(), entry.term))
    :crash(member) | :restart(member) => has_unsaved_last_copy(cluster, member)
    :wipe(member) => has_last_copy(cluster, member)
    :install(member, _) =>
      cluster.overlap(event) is some(overlap) and cuts_needed(cluster, member, overlap)
    else => false
  }
}

// An install of this snapshot would cut the log, as an overwrite in its last entry's term does.
pub spec fn cuts_needed(cluster: Cluster, member: Str, overlap: Overlap) -> Bool {
  term = max(cluster.replica(member).known_term(), overlap.snapshot.term())
  not overlap.is_whole() and removes_needed(cluster, member, overlap.size + 1, term)
}

// From this index on, the member has a committed entry that it has committed too, or whose commit
// isn't of a later term than it knows, or that nobody else has.
pub spec fn removes_needed(cluster: Cluster, member: Str, from: Int, term: Int) -> Bool {
  any index in max(from, 1)..=cluster.committed.size {
    cluster.has_copy(member, index)
      and (index <= cluster.replica(member).commit_index
        or cluster.committed[index - 1].term <= term
        or no_other_copy(cluster, member, index))
  }
}

spec fn has_last_copy(cluster: Cluster, member: Str) -> Bool {
  any index in 1..=cluster.committed.size {
    cluster.has_copy(member, index) and no_other_copy(cluster, member, index)
  }
}

pub spec fn has_unsaved_last_copy(cluster: Cluster, member: Str) -> Bool {
  any offset, commit in cluster.committed {
    cluster.has_copy(member, offset + 1)
      and no_other_copy(cluster, member, offset + 1)
      and not cluster.has_on_disk(member, offset + 1, commit.entry.value)
  }
}

// Another member has any committed entry that this one has, as far as both follow one line of
// snapshots.
proof fn shares_copies(cluster: Cluster, member: Str, name: Str, alike: Int) {
  spec ours = cluster.replica(member)
  spec theirs = cluster.replica(name)

  require alike == min(ours.place.size, theirs.place.along(ours.place.line))

  claim every index in 1..=alike {
    not cluster.has_copy(member, index) or cluster.has_copy(name, index)
  }

  prove cluster.snapshots.is_at(ours.place, ours.log.memory.items)
  prove cluster.snapshots.is_at(theirs.place, theirs.log.memory.items)
  prove starts_alike(ours.log.memory.items, theirs.log.memory.items, alike)
  prove every index in 1..=alike {
    cluster.has_copy(member, index) == cluster.has_copy(name, index)
  }
}

spec fn goes_missing(cluster: Cluster, member: Str, index: Int, keeps_disk: Bool) -> Bool {
  not is_spare(cluster, member, index)
    and not (keeps_disk
      and cluster.has_on_disk(member, index, cluster.committed[index - 1].entry.value))
}

spec fn is_spare(cluster: Cluster, member: Str, index: Int) -> Bool {
  not (cluster.has_copy(member, index) and no_other_copy(cluster, member, index))
}

spec fn no_other_copy(cluster: Cluster, member: Str, index: Int) -> Bool {
  every name: Text { name == member or not cluster.has_copy(name, index) }
}

// The member's log lacks an entry that was committed before this term.
pub spec fn lacks_committed(cluster: Cluster, member: Str, term: Int) -> Bool {
  any offset, commit in cluster.committed {
    commit.term < term and not cluster.replica(member).log.holds(offset + 1, commit.entry.value)
  }
}

// The leader won a later term without an entry that this commit is the first to cover.
pub spec fn was_lacking(cluster: Cluster, leader: Str, member: Str, through: Int) -> Bool {
  committer = cluster.replica(member)
  any offset in cluster.committed.size..min(through, committer.log.memory.size) {
    cluster.replica(leader).wins
      .lacked(offset + 1, committer.log.memory.items[offset].entry.value, committer.commit_term())
  }
}

// The leader still leads a later term, and doesn't have such an entry now.
pub spec fn is_lacking(cluster: Cluster, leader: Str, member: Str, through: Int) -> Bool {
  committer = cluster.replica(member)
  any offset in cluster.committed.size..min(through, committer.log.memory.size) {
    leads_without(
      cluster.replica(leader),
      offset + 1,
      committer.log.memory.items[offset].entry.value,
      committer.commit_term(),
    )
  }
}

spec fn leads_without(replica: Replica, index: Int, entry: Entry, term: Int) -> Bool {
  replica.leadership is some(sitting)
    and sitting.term > term
    and not replica.log.holds(index, entry)
}

pub spec fn blames_leader(violation: Violation, leader: Str) -> Bool {
  violation is :lost_entry(member, _, _, :missing_from_leader(_)) and member == leader
}

pub spec fn blames_holder(violation: Violation, holder: Str) -> Bool {
  violation is :lost_entry(member, _, _, :truncated | :last_copy_crashed | :last_copy_wiped)
    and member == holder
}

// An event that takes a committed entry's last copy is one that `loses_entry`.
pub proof fn last_copies_are_needed(
  before: Cluster,
  after: Cluster,
  event: Event,
  overlap: Overlap?,
) {
  spec member = event.member()

  require identical(
    after.committed[..min(before.committed.size, after.committed.size)],
    before.committed,
  )
  require identical(overlap, before.overlap(event))
  require after.replica(member).keeps_memory(before.replica(member), event, overlap)
  require after.replica(member).keeps_disk(before.replica(member), event, overlap)
  require every other: Text {
    other == member or identical(after.replica(other), before.replica(other))
  }

  claim every index in 1..=before.committed.size {
    if (any name: Text { before.has_copy(name, index) })
        and not any name: Text { after.has_copy(name, index) } {
      loses_entry(before, event)
    }
  }
}

// And a wipe that `loses_entry` does take one.
pub proof fn wipe_takes_last_copy(before: Cluster, after: Cluster, member: Text) {
  require loses_entry(before, :wipe(member)), identical(after.committed, before.committed)
  require after.replica(member).log.memory.size == 0
  require every other: Text {
    other == member or identical(after.replica(other), before.replica(other))
  }

  claim any index in 1..=after.committed.size {
    (any name: Text { before.has_copy(name, index) })
      and not any name: Text { after.has_copy(name, index) }
  }
}
