// The rule for discarding entries.

import ../cluster { Cluster }
import ../fault { Finding }

// Only a snapshot on the member's own disk can stand in for its entries after a crash.
pub fn unsafe(cluster: Cluster, member: Str, through: Int) -> Finding? {
  replica = cluster.replica(member)
  if through <= replica.snapshot_reach { return none }
  Finding {
    violation: :unsafe_compaction(member, through),
    earlier: if replica.latest_snapshot is some(used) { [used.at] } else { [] },
  }
}
