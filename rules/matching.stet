// The rule that two logs with the same term at an index are the same up to that index.

import ../cluster { Cluster }
import ../entry { Entry }
import ../fault { Finding }
import ../log { Stored }

// Judges an entry that is new to this member's log. It's enough to compare the entry and the term
// before it, since each earlier entry was judged in the same way when it was appended.
pub fn mismatch(cluster: Cluster, member: Str, index: Int, entry: Entry) -> Finding? {
  claim (result is not none) == is_contradicted(cluster, member, index, entry)
  claim if result is some(found) { found.violation is :log_mismatch(_, _, _, _) }

  before = cluster.replica(member).log.memory[..index - 1]
  for name, other in cluster.replicas {
    if name == member { continue }

    // A crash can bring back what is only on the disk.
    if (clash(before, entry, other.log.memory) else clash(before, entry, other.log.disk))
        is some(earlier) {
      return Finding { violation: :log_mismatch(member, name, index, entry.term), earlier }
    }
  }

  none
}

// If a log of `before` and then `entry` contradicts `other`, returns the appends that show it.
fn clash(before: [Stored], entry: Entry, other: [Stored]) -> List<Int>? {
  twin = try other.get(before.size)
  if twin.entry.term != entry.term { return none }
  if twin.entry.content != entry.content { return [twin.appended_at] }

  ours = try before.last()
  theirs = other[before.size - 1]
  if ours.entry.term == theirs.entry.term { return none }
  [ours.appended_at, theirs.appended_at, twin.appended_at]
}

// Another member has an entry of this term at this index, in memory or on disk, but with other
// content, or after an entry of another term.
pub spec fn is_contradicted(cluster: Cluster, member: Str, index: Int, entry: Entry) -> Bool {
  ours = cluster.replica(member).log.memory
  any name, other in cluster.replicas {
    name != member
      and (differs(ours, other.log.memory, index, entry)
        or differs(ours, other.log.disk, index, entry))
  }
}

spec fn differs(ours: [Stored], theirs: [Stored], index: Int, entry: Entry) -> Bool {
  1 <= index <= min(ours.size + 1, theirs.size)
    and theirs[index - 1].entry.term == entry.term
    and (theirs[index - 1].entry.content != entry.content
      or (index > 1 and theirs[index - 2].entry.term != ours[index - 2].entry.term))
}
