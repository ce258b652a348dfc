// The rules for commits.

import ../cluster { Cluster }
import ../fault { Finding }

// Finds each index where this commit differs from the first one there.
pub fn conflicts(cluster: Cluster, member: Str, through: Size) -> List<Finding> {
  replica = cluster.replica(member)
  start = max(replica.commit_index, replica.agreed)
  end = min(through, min(replica.log.memory.size, cluster.committed.size))

  var findings = List<Finding>()
  for offset in start..end {
    first = cluster.committed[offset]
    stored = replica.log.memory[offset]
    if stored.entry.value == first.entry.value { continue }
    findings.push(Finding {
      violation: :conflicting_commit(offset + 1, first.entry.value, stored.entry.value),
      earlier: [first.appended_at, first.at, stored.appended_at],
    })
  }

  findings
}
