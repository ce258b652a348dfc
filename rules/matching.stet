// The rule that two logs with the same term at an index are the same up to that index.

import ../cluster { Cluster }
import ../entry { Entry }
import ../fault { Finding }
import ../installs { Installs }
import ../log { Copies, Log, Stored }

// Judges an entry that is new to this member's log. It's enough to compare the entry and the term
// before it, since each earlier entry was judged in the same way when it was appended.
pub fn mismatch(cluster: Cluster, member: Str, index: Int, entry: Entry) -> Finding? {
  require 1 <= index <= cluster.replica(member).log.memory.size + 1

  claim (result is not none) == is_contradicted(cluster, member, index, entry)
  claim if result is some(found) { found.violation is :log_mismatch(_, _, _, _) }

  ours = cluster.replica(member).log
  for name, other in cluster.replicas {
    if name == member { continue }

    // A crash can bring back what is only on the disk.
    if (clash(ours, index, entry, other.log.memory, other.log.installs)
          else clash(ours, index, entry, other.log.disk, other.log.disk_installs))
        is some(earlier) {
      return Finding { violation: :log_mismatch(member, name, index, entry.term), earlier }
    }
  }

  none
}

// If putting the entry at this index of a log contradicts `other`, returns the events that show
// it.
fn clash(log: Log, index: Int, entry: Entry, other: Copies, installs: Installs) -> List<Int>? {
  twin = try other.get(index - 1)
  if twin.entry.term != entry.term { return none }
  if twin.entry.content != entry.content { return installs.origin(other, index - 1) }

  ours = try log.get(index - 1)
  theirs = other.at(index - 2)
  if ours.entry.term == theirs.entry.term { return none }
  log.origin(index - 1) + installs.origin(other, index - 2) + installs.origin(other, index - 1)
}

// Another member has an entry of this term at this index, in memory or on disk, but with other
// content, or after an entry of another term.
pub spec fn is_contradicted(cluster: Cluster, member: Str, index: Int, entry: Entry) -> Bool {
  ours = cluster.replica(member).log.memory.items
  any name, other in cluster.replicas {
    name != member
      and (differs(ours, other.log.memory.items, index, entry)
        or differs(ours, other.log.disk.items, index, entry))
  }
}

spec fn differs(ours: [Stored], theirs: [Stored], index: Int, entry: Entry) -> Bool {
  1 <= index <= min(ours.size + 1, theirs.size)
    and theirs[index - 1].entry.term == entry.term
    and (theirs[index - 1].entry.content != entry.content
      or (index > 1 and theirs[index - 2].entry.term != ours[index - 2].entry.term))
}
