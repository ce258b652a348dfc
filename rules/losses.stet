// The rules against giving up a committed entry. Each finds the first entry that its event lost.

import ../agreement { batch_size }
import ../cluster { Cluster }
import ../event { Event }
import ../fault { Finding, Violation, lost }
import ../log { starts_alike }
import ../snapshots { Overlap }

// A member that hasn't yet heard of the commit's term may be told to truncate by an outdated
// leader, and is right to obey, since the commit didn't rely on it. `term` is the latest that the
// member knows of.
pub fn truncated(cluster: Cluster, member: Str, from: Int, term: Int) -> Finding? {
  claim if not cluster.holds_committed(member, from) { result is none }
  claim (result is not none) == removes_needed(cluster, member, from, term)
  claim if result is some(found) { blames_holder(found.violation, member) }

  replica = cluster.replica(member)
  for index in from..=min(replica.log.memory.size, cluster.committed.size) {
    commit = cluster.committed[index - 1]
    if not replica.log.holds(index, commit.entry.value) { continue }
    should_know = index <= replica.commit_index or term >= commit.term
    if should_know or is_last_copy(cluster, member, index) {
      return lost(member, index, commit, :truncated, replica.log.origin(index))
    }
  }

  none
}

// Losing an unsaved copy is ordinary, as long as there's another.
pub fn crashed(cluster: Cluster, member: Str) -> Finding? {
  claim (result is not none) == has_unsaved_last_copy(cluster, member)
  claim if result is some(found) { blames_holder(found.violation, member) }

  log = cluster.replica(member).log
  index = try first_lost(cluster, member, is_crash: true)
  lost(member, index, cluster.committed[index - 1], :last_copy_crashed, log.unsaved_evidence(index))
}

// Replacing a disk is routine, whatever the member had committed, as long as there's another copy
// to catch up from.
pub fn wiped(cluster: Cluster, member: Str) -> Finding? {
  claim (result is not none) == has_last_copy(cluster, member)
  claim if result is some(found) { blames_holder(found.violation, member) }

  log = cluster.replica(member).log
  index = try first_lost(cluster, member, is_crash: false)
  lost(member, index, cluster.committed[index - 1], :last_copy_wiped, log.origin(index))
}

// The first committed entry that no log would have after the member's crash, or else its wipe.
fn first_lost(cluster: Cluster, member: Str, is_crash: Bool) -> Int? {
  claim (result is not none)
    == if is_crash {
      has_unsaved_last_copy(cluster, member)
    } else {
      has_last_copy(cluster, member)
    }

  log = cluster.replica(member).log
  size = min(log.memory.size, cluster.committed.size)
  var from = skip_spares(cluster, member, if is_crash { log.saved } else { 0 })
  while from < size {
    invariant every index in 1..=from { not goes_missing(cluster, member, index, is_crash) }

    to = min(from + batch_size, size)
    for index in from + 1..=to {
      invariant every done in 1..index { not goes_missing(cluster, member, done, is_crash) }

      entry = cluster.committed[index - 1].entry.value
      if not log.holds(index, entry) { continue }
      if is_crash and log.disk.get(index - 1) is some(kept) and kept.entry.value == entry {
        continue
      }

      if is_last_copy(cluster, member, index) { return index }
    }

    from = skip_spares(cluster, member, to)
  }

  none
}

// The member is known to have no last copy from this offset until the one returned. An install can
// bring a long log before every crash or wipe, so those entries mustn't be read.
fn skip_spares(cluster: Cluster, member: Str, from: Size) -> Size {
  claim result >= from and every index in from + 1..=result { is_spare(cluster, member, index) }

  ours = cluster.replica(member)
  var end = ours.shortcuts.agreement.skip_conflicts(from)
  for name, other in cluster.replicas {
    invariant end >= from and every index in from + 1..=end { is_spare(cluster, member, index) }

    if name == member { continue }
    alike = min(ours.shortcuts.place.size, other.shortcuts.place.along(ours.shortcuts.place.line))
    proof shares_copies(cluster, member, name, alike)
    end = max(end, other.shortcuts.agreement.skip_agreed(max(from, alike)))
  }

  end
}

fn is_last_copy(cluster: Cluster, member: Str, index: Int) -> Bool {
  claim result == no_other_copy(cluster, member, index)

  entry = cluster.committed[index - 1].entry
  prove every name, other in cluster.replicas {
    cluster.has_copy(name, index) == other.log.holds(index, entry.value)
  }

  cluster.replicas.all((name, other) => name == member or not other.log.holds(index, entry.value))
}

// The event takes from its member a committed entry that the member had to keep.
pub spec fn loses_entry(cluster: Cluster, event: Event) -> Bool {
  replica = cluster.replica(event.member())
  match event {
    :truncate(member, from) => removes_needed(cluster, member, from, replica.known_term())
    :append(member, index, entry) => not replica.log.holds(index, entry)
      and removes_needed(cluster, member, index, max(replica.known_term(), entry.term))
    :crash(member) | :restart(member) => has_unsaved_last_copy(cluster, member)
    :wipe(member) => has_last_copy(cluster, member)
    :install(member, _) =>
      cluster.overlap(event) is some(overlap) and cuts_needed(cluster, member, overlap)
    else => false
  }
}

// An install of this snapshot would cut the log, as an overwrite in its last entry's term does.
pub spec fn cuts_needed(cluster: Cluster, member: Str, overlap: Overlap) -> Bool {
  term = max(cluster.replica(member).known_term(), overlap.snapshot.term())
  not overlap.is_whole() and removes_needed(cluster, member, overlap.size + 1, term)
}

// From this index on, the member has a committed entry that it has committed too, or whose commit
// isn't of a later term than it knows, or that nobody else has.
pub spec fn removes_needed(cluster: Cluster, member: Str, from: Int, term: Int) -> Bool {
  any index in max(from, 1)..=cluster.committed.size {
    cluster.has_copy(member, index)
      and (index <= cluster.replica(member).commit_index
        or cluster.committed[index - 1].term <= term
        or no_other_copy(cluster, member, index))
  }
}

spec fn has_last_copy(cluster: Cluster, member: Str) -> Bool {
  any index in 1..=cluster.committed.size {
    cluster.has_copy(member, index) and no_other_copy(cluster, member, index)
  }
}

pub spec fn has_unsaved_last_copy(cluster: Cluster, member: Str) -> Bool {
  any offset, commit in cluster.committed {
    cluster.has_copy(member, offset + 1)
      and no_other_copy(cluster, member, offset + 1)
      and not cluster.has_on_disk(member, offset + 1, commit.entry.value)
  }
}

// Another member has any committed entry that this one has, as far as both follow one line of
// snapshots.
proof fn shares_copies(cluster: Cluster, member: Str, name: Str, alike: Int) {
  spec ours = cluster.replica(member)
  spec theirs = cluster.replica(name)

  require alike
    == min(ours.shortcuts.place.size, theirs.shortcuts.place.along(ours.shortcuts.place.line))

  claim every index in 1..=alike {
    not cluster.has_copy(member, index) or cluster.has_copy(name, index)
  }

  prove cluster.snapshots.is_at(ours.shortcuts.place, ours.log.memory.items)
  prove cluster.snapshots.is_at(theirs.shortcuts.place, theirs.log.memory.items)
  prove starts_alike(ours.log.memory.items, theirs.log.memory.items, alike)
  prove every index in 1..=alike {
    cluster.has_copy(member, index) == cluster.has_copy(name, index)
  }
}

spec fn goes_missing(cluster: Cluster, member: Str, index: Int, is_crash: Bool) -> Bool {
  not is_spare(cluster, member, index)
    and not (is_crash
      and cluster.has_on_disk(member, index, cluster.committed[index - 1].entry.value))
}

spec fn is_spare(cluster: Cluster, member: Str, index: Int) -> Bool {
  not (cluster.has_copy(member, index) and no_other_copy(cluster, member, index))
}

spec fn no_other_copy(cluster: Cluster, member: Str, index: Int) -> Bool {
  every name: Text { name == member or not cluster.has_copy(name, index) }
}

pub spec fn blames_holder(violation: Violation, holder: Str) -> Bool {
  violation is :lost_entry(member, _, _, :truncated | :last_copy_crashed | :last_copy_wiped)
    and member == holder
}

// An event that takes a committed entry's last copy is one that `loses_entry`.
pub proof fn last_copies_are_needed(
  before: Cluster,
  after: Cluster,
  event: Event,
  overlap: Overlap?,
) {
  spec member = event.member()

  require identical(
    after.committed[..min(before.committed.size, after.committed.size)],
    before.committed,
  )
  require identical(overlap, before.overlap(event))
  require after.replica(member).updates_memory(before.replica(member), event, overlap)
  require after.replica(member).updates_disk(before.replica(member), event, overlap)
  require every other: Text {
    other == member or identical(after.replica(other), before.replica(other))
  }

  claim every index in 1..=before.committed.size {
    if (any name: Text { before.has_copy(name, index) })
        and not any name: Text { after.has_copy(name, index) } {
      loses_entry(before, event)
    }
  }
}

// And a wipe that `loses_entry` does take one.
pub proof fn wipe_takes_last_copy(before: Cluster, after: Cluster, member: Text) {
  require loses_entry(before, :wipe(member)), identical(after.committed, before.committed)
  require after.replica(member).log.memory.size == 0
  require every other: Text {
    other == member or identical(after.replica(other), before.replica(other))
  }

  claim any index in 1..=after.committed.size {
    (any name: Text { before.has_copy(name, index) })
      and not any name: Text { after.has_copy(name, index) }
  }
}
