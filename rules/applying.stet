// The rules for what reaches a state machine.

import ../cluster { Cluster }
import ../fault { Finding }

// It's enough that some member has committed the entry, so a trace may leave out followers'
// commits.
pub fn unsupported(cluster: Cluster, member: Str, index: Int) -> Finding? {
  replica = cluster.replica(member)
  commit = cluster.committed.get(index - 1)
  applied = replica.log.get(index)?.entry.value
  committed = commit?.entry.value
  if applied is not none and applied == committed { return none }

  var earlier = if applied is none {
    replica.trail.removals.evidence_at(index)
  } else {
    replica.entry_evidence(index)
  }

  if commit is some(first) { earlier.extend([first.appended_at, first.at]) }
  Finding { violation: :unsupported_apply(member, index, applied, committed), earlier }
}

// Gaps are allowed, since snapshots and entries with no command leave them.
pub fn out_of_order(cluster: Cluster, member: Str, index: Int) -> Finding? {
  previous = try cluster.replica(member).applied
  if index > previous.index { return none }
  Finding { violation: :apply_out_of_order(member, index, previous.index), earlier: [previous.at] }
}

// The same rule for an install, which may load the state that the member is already in.
pub fn rewound(cluster: Cluster, member: Str, index: Int) -> Finding? {
  if cluster.replica(member).applied?.index == index { return none }
  out_of_order(cluster, member, index)
}

// The member has the committed entry at this index, and hasn't yet applied that far.
pub spec fn is_safe(cluster: Cluster, member: Str, index: Int) -> Bool {
  cluster.has_copy(member, index) and index > (cluster.replica(member).applied?.index else 0)
}
