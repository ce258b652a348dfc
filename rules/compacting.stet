// The rule for discarding entries.

import ../cluster { Cluster }
import ../fault { Finding }

// Only a snapshot on the member's own disk can stand in for its entries after a crash.
pub fn unsafe(cluster: Cluster, member: Str, through: Int) -> Finding? {
  replica = cluster.replica(member)
  if through <= replica.snapshot_reach { return none }

  var earlier = List<Int>()
  if replica.trail.latest_snapshot is some(used) { earlier.push(used.at) }
  if replica.trail.wiped_at is some(wipe) { earlier.push(wipe) }
  Finding { violation: :unsafe_compaction(member, through), earlier }
}
