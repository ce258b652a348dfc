// The rule that a leader has every entry that was committed in an earlier term.

import ../agreement { batch_size }
import ../cluster { Cluster }
import ../entry { Entry }
import ../fault { Finding, Violation, lost }
import ../log { Copies }
import ../replica { Replica }
import ../wins { Leadership }

// Finds the first such entry that a member lacks as it's elected. One that is elected by late votes
// can't be blamed for what later terms have committed since.
pub fn lacking_at_election(cluster: Cluster, member: Str, term: Int) -> Finding? {
  claim if lacks_committed(cluster, member, term) {
    result is some(found) and blames_leader(found.violation, member)
  } else {
    result is none
  }

  replica = cluster.replica(member)
  var from = replica.shortcuts.agreement.skip_agreed(0)
  while from < cluster.committed.size {
    to = min(from + batch_size, cluster.committed.size)
    for position, commit in cluster.committed[from..to] {
      index = from + position + 1
      if commit.term < term and not replica.log.holds(index, commit.entry.value) {
        removal = replica.trail.removals.evidence(index, commit.entry.value)
        return lost(member, index, commit, :missing_from_leader(term), removal)
      }
    }

    from = replica.shortcuts.agreement.skip_agreed(to)
  }

  none
}

// The same rule, where the commit comes after the election: an outdated leader commits an entry
// that a later term's leader lacked. Each member is found at most once.
pub fn lacking_at_commit(cluster: Cluster, member: Str, through: Int) -> List<Finding> {
  claim every name: Text {
    if was_lacking(cluster, name, member, through) or is_lacking(cluster, name, member, through) {
      result.any(found => blames_leader(found.violation, name))
    }
  }

  claim every found in result { found.violation is :lost_entry(_, _, _, _) }
  claim result.is_empty() == not any name: Text {
    was_lacking(cluster, name, member, through) or is_lacking(cluster, name, member, through)
  }

  committer = cluster.replica(member)
  log = committer.log.memory
  last = min(through, log.size)
  term = committer.commit_term()
  var findings = List<Finding>()
  for name, other in cluster.replicas {
    invariant every done: Text {
      if not _rest.has(done)
          and (was_lacking(cluster, done, member, through)
            or is_lacking(cluster, done, member, through)) {
        findings.any(found => blames_leader(found.violation, done))
      }
    }

    invariant every found in findings { found.violation is :lost_entry(_, _, _, _) }
    invariant findings.is_empty() or any done: Text {
      was_lacking(cluster, done, member, through) or is_lacking(cluster, done, member, through)
    }

    (leadership, index) =
      latest_failure(other, log, cluster.committed.size, last, term) else continue
    findings.push(missing_from(cluster, name, leadership, member, index))
  }

  findings
}

// A leader lacks the entry that a member is the first to commit at this index.
fn missing_from(
  cluster: Cluster,
  name: Str,
  leadership: Leadership,
  member: Str,
  index: Int,
) -> Finding {
  claim blames_leader(result.violation, name)

  committer = cluster.replica(member)
  stored = committer.log.memory.at(index - 1)
  removal = removal_from_leader(cluster.replica(name), leadership, index, stored.entry.value)

  // If the committer is shown losing its copy, it has to be shown getting that back.
  holding: List<Int> = if name == member and removal.any(number => number > stored.appended_at) {
    committer.entry_evidence(index)
  } else {
    [stored.appended_at]
  }

  Finding {
    violation: :lost_entry(name, index, stored.entry.value, :missing_from_leader(leadership.term)),
    earlier: holding + removal + [leadership.elected_at],
  }
}

// The member's most recent election that fails when the entries at the offsets `from..to` are
// committed in this term, and the first index where that one fails.
fn latest_failure(
  replica: Replica,
  log: Copies,
  from: Size,
  to: Int,
  term: Int,
) -> (Leadership, Int)? {
  require to <= log.size

  claim (result is not none) == any index in from + 1..=to {
    replica.trail.wins.lacked(index, log.items[index - 1].entry.value, term)
      or leads_without(replica, index, log.items[index - 1].entry.value, term)
  }

  var latest: (Leadership, Int)? = none
  for index in from + 1..=to {
    failed = failed_election(replica, index, log.at(index - 1).entry.value, term) else continue
    if latest is some((known, _)) and known.elected_at >= failed.elected_at { continue }
    latest = (failed, index)
  }

  latest
}

// A leader of a later term needs the entry when it's elected, and also now if it still leads. The
// election that it leads by is its most recent.
fn failed_election(replica: Replica, index: Int, entry: Entry, term: Int) -> Leadership? {
  if replica.leadership is some(sitting)
      and sitting.term > term
      and not replica.log.holds(index, entry) {
    return sitting
  }

  replica.trail.wins.latest_without(index, entry, term)
}

// How a leader came to lack an entry: by the time of its failed election, or else since.
fn removal_from_leader(
  replica: Replica,
  failed: Leadership,
  index: Int,
  entry: Entry,
) -> List<Int> {
  if replica.trail.wins.latest_without(index, entry, failed.term - 1) == failed {
    replica.trail.removals.evidence(index, entry, before: failed.elected_at)
  } else {
    replica.trail.removals.evidence(index, entry)
  }
}

// The member's log lacks an entry that was committed before this term.
pub spec fn lacks_committed(cluster: Cluster, member: Str, term: Int) -> Bool {
  any offset, commit in cluster.committed {
    commit.term < term and not cluster.replica(member).log.holds(offset + 1, commit.entry.value)
  }
}

// The leader won a later term without an entry that this commit is the first to cover.
pub spec fn was_lacking(cluster: Cluster, leader: Str, member: Str, through: Int) -> Bool {
  committer = cluster.replica(member)
  any offset in cluster.committed.size..min(through, committer.log.memory.size) {
    cluster.replica(leader).trail.wins
      .lacked(offset + 1, committer.log.memory.items[offset].entry.value, committer.commit_term())
  }
}

// The leader still leads a later term, and doesn't have such an entry now.
pub spec fn is_lacking(cluster: Cluster, leader: Str, member: Str, through: Int) -> Bool {
  committer = cluster.replica(member)
  any offset in cluster.committed.size..min(through, committer.log.memory.size) {
    leads_without(
      cluster.replica(leader),
      offset + 1,
      committer.log.memory.items[offset].entry.value,
      committer.commit_term(),
    )
  }
}

spec fn leads_without(replica: Replica, index: Int, entry: Entry, term: Int) -> Bool {
  replica.leadership is some(sitting)
    and sitting.term > term
    and not replica.log.holds(index, entry)
}

pub spec fn blames_leader(violation: Violation, leader: Str) -> Bool {
  violation is :lost_entry(member, _, _, :missing_from_leader(_)) and member == leader
}
