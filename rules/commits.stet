// The rule that the first commit of an entry needs a leader, and the support of a majority.

import ../cluster { Cluster }
import ../fault { Finding, Shortfall }
import ../log { ends_in_term }

// Finds the first entry that this commit has no right to. Any member may repeat what has already
// been committed, so only the entries beyond that need support. No snapshot can have brought those.
pub fn unsupported(cluster: Cluster, member: Str, through: Int) -> Finding? {
  claim (result is none) == has_right(cluster, member, through)
  claim if result is some(found) { found.violation is :unsupported_commit(_, _, _) }

  replica = cluster.replica(member)
  size = replica.log.memory.size
  first = cluster.committed.size + 1
  last = min(through, size)
  if first <= last {
    leadership = replica.leadership else return Finding {
      violation: :unsupported_commit(member, first, :not_leader),
      earlier: [replica.log.memory.at(first - 1).appended_at] + replica.deposal_evidence(),
    }

    finding = no_majority(cluster, member, first, last)
      else uncovered(cluster, member, leadership.term, first, last)
    if finding is some(found) {
      // Both shortfalls come of counting a majority of the leader's membership.
      earlier = found.earlier + [leadership.elected_at] + replica.membership_evidence()
      return Finding { ..found, earlier }
    }
  }

  if through <= size { return none }
  Finding {
    violation: :unsupported_commit(member, size + 1, :not_in_log),
    earlier: replica.trail.removals.evidence_at(size + 1),
  }
}

fn no_majority(cluster: Cluster, member: Str, first: Int, last: Int) -> Finding? {
  require first >= 1, last <= cluster.replica(member).log.memory.size

  claim (result is none) == every index in first..=last { cluster.is_backed(member, index) }
  claim if result is some(found) { found.violation is :unsupported_commit(_, _, _) }

  leader = cluster.replica(member)
  membership = cluster.membership(leader)
  for index in first..=last {
    invariant every done in first..index { cluster.is_backed(member, done) }

    stored = leader.log.memory.at(index - 1)
    saved_by = cluster.savers(index, stored.entry.value)
    proof cluster.savers_decide(member, index, saved_by)  // This keeps the search short.
    if membership.is_majority(saved_by) { continue }

    var unsaved_by = List<Text>(), earlier: List<Int> = [stored.appended_at]
    for name, replica in cluster.replicas {
      if not replica.log.holds(index, stored.entry.value) {
        if membership.voters.has(name) or membership.outgoing.has(name) {
          earlier += replica.trail.removals.evidence(index, stored.entry.value)
        }
      } else if not saved_by.has(name) {
        unsaved_by.push(name)
        earlier += replica.log.unsaved_evidence(index)
      }
    }

    shortfall = Shortfall.no_majority(saved_by, unsaved_by, membership)
    return Finding { violation: :unsupported_commit(member, index, shortfall), earlier }
  }

  none
}

// A majority isn't enough for an entry of any term but the leader's, which a later leader may still
// replace (figure 8 of the Raft paper). It's safe once a majority has saved one of this leader's
// own after it, even if the commit stops short of that one. The shortfall is called `earlier_term`
// for the usual case, but a leader that has forgotten a term can hold an entry of a later one.
fn uncovered(cluster: Cluster, member: Str, term: Int, first: Int, last: Int) -> Finding? {
  require 1 <= first <= last <= cluster.replica(member).log.memory.size

  claim (result is none) == is_covered(cluster, member, term, last)

  leader = cluster.replica(member)
  log = leader.log.memory
  if log.at(last - 1).entry.term == term { return none }

  if log.last() is some(newest) and newest.entry.term == term {
    own = log.at(newest.term_start - 1).entry.value
    if cluster.membership(leader).is_majority(cluster.savers(newest.term_start, own)) {
      return none
    }
  }

  // If the commit includes one of the leader's own, the entries up to that one are safe.
  var index = last
  while index > first and log.at(index - 2).entry.term != term { index -= 1 }
  stored = log.at(index - 1)
  Finding {
    violation: :unsupported_commit(member, index, :earlier_term(stored.entry.term, term)),
    earlier: [stored.appended_at],
  }
}

// The commit is within the member's log. If it's the first to cover any entries, the member leads,
// and a majority has saved each of them.
pub spec fn has_right(cluster: Cluster, member: Str, through: Int) -> Bool {
  replica = cluster.replica(member)
  if through > replica.log.memory.size { return false }
  if through <= cluster.committed.size { return true }
  replica.leadership is some(leadership)
    and (every index in cluster.committed.size + 1..=through { cluster.is_backed(member, index) })
    and is_covered(cluster, member, leadership.term, through)
}

// The entry is of the leader's term, or a majority has saved the first of its own that end its log.
spec fn is_covered(cluster: Cluster, member: Str, term: Int, index: Int) -> Bool {
  log = cluster.replica(member).log.memory.items
  log[index - 1].entry.term == term or any own in index + 1..=log.size {
    ends_in_term(log, own, term) and cluster.is_backed(member, own)
  }
}
