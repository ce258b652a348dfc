// Says which rules apply to which events.

import ../cluster { Cluster }
import ../event { Event }
import ../fault { Finding }
import ../snapshots { Overlap }
import ./applying
import ./commits
import ./compacting
import ./elections
import ./leaders
import ./losses
import ./matching
import ./conflicts

// Judges an event that `refusal` has accepted, by the state of the cluster just before it.
pub fn judge(cluster: Cluster, event: Event) -> List<Finding> {
  claim if event is (:commit(member, through) | :snapshot(member, _, through)) {
    conflicts.finds_conflicts(
      result,
      cluster,
      member,
      cluster.replica(member).log.memory.items,
      through,
    )
      and (commits.has_right(cluster, member, through)
        or result.any(finding => finding.violation is :unsupported_commit(_, _, _)))
  }

  claim if event is (:commit(member, through) | :snapshot(member, _, through)) {
    every name: Text {
      if leaders.was_lacking(cluster, name, member, through)
          or leaders.is_lacking(cluster, name, member, through) {
        result.any(finding => leaders.blames_leader(finding.violation, name))
      }
    }
  }

  claim if event is (:commit(member, through) | :snapshot(member, _, through)) {
    result.is_empty() == is_safe_commit(cluster, member, through)
  }

  claim if event is :elect(member, term) and leaders.lacks_committed(cluster, member, term) {
    result.any(finding => leaders.blames_leader(finding.violation, member))
  }

  claim if event is :elect(member, term) {
    result.is_empty() == is_safe_election(cluster, member, term)
      and (elections.has_votes(cluster, member, term)
        or result.any(finding => finding.violation is :unsupported_election(_, _, _, _)))
      and (not elections.is_second_leader(cluster, member, term)
        or result.any(finding => elections.is_two_leaders(finding.violation, term)))
  }

  claim if event is :vote(member, term, candidate) {
    if elections.is_second_vote(cluster, member, term, candidate) {
      result.size == 1 and elections.is_double_vote(result[0].violation, member, term)
    } else {
      result.is_empty()
    }
  }

  claim if event is :truncate(member, from) and not cluster.holds_committed(member, from) {
    result.is_empty()
  }

  claim if event is :append(member, index, entry) and not cluster.holds_committed(member, index) {
    every finding in result {
      finding.violation is :log_mismatch(_, _, _, _)
        and matching.is_contradicted(cluster, member, index, entry)
    }
  }

  claim if losses.loses_entry(cluster, event) {
    result.any(finding => losses.blames_holder(finding.violation, event.member()))
  } else if event is (:truncate(_, _) | :append(_, _, _) | :crash(_) | :restart(_) | :wipe(_)) {
    every finding in result {
      event is :append(_, _, _) and finding.violation is :log_mismatch(_, _, _, _)
    }
  }

  claim if event is :append(member, index, entry) {
    result.is_empty()
      == (cluster.replica(member).log.holds(index, entry)
        or not (losses.loses_entry(cluster, event)
          or matching.is_contradicted(cluster, member, index, entry)))
  }

  claim if event is :apply(member, index) {
    result.is_empty() == applying.is_safe(cluster, member, index)
  }

  claim if event is :install(member, _) and cluster.overlap(event) is some(overlap) {
    result.is_empty() == is_safe_install(cluster, member, overlap)
  }

  claim if event is :install(member, _) and cluster.overlap(event) is some(overlap) {
    conflicts.finds_conflicts(
      result,
      cluster,
      member,
      overlap.snapshot.copies.items,
      overlap.snapshot.size(),
    )
  }

  claim conflicts.repeats_one_at_most(result, cluster, event.member())
  claim if event is :compact(member, through) {
    if through <= cluster.replica(member).snapshot_reach {
      result.is_empty()
    } else {
      result.size == 1 and result[0].violation == :unsafe_compaction(member, through)
    }
  }

  claim if event is (:see_term(_, _) | :save_vote(_, _, _) | :save(_, _) | :save_snapshot(_, _)) {
    result.is_empty()
  }

  replica = cluster.replica(event.member())
  var findings = List<Finding>()
  match event {
    :vote(member, term, candidate) => {
      note(edit findings, elections.double_vote(cluster, member, term, candidate))
    }
    :elect(member, term) => {
      note(edit findings, elections.unsupported_election(cluster, member, term))
      note(edit findings, elections.two_leaders(cluster, member, term))
      note(edit findings, leaders.lacking_at_election(cluster, member, term))
    }
    :append(member, index, entry) => if not replica.log.holds(index, entry) {
      term = max(replica.known_term(), entry.term)
      note(edit findings, losses.truncated(cluster, member, index, term))
      note(edit findings, matching.mismatch(cluster, member, index, entry))
    }
    :truncate(member, from) => {
      note(edit findings, losses.truncated(cluster, member, from, replica.known_term()))
    }
    :commit(member, through) | :snapshot(member, _, through) => {
      findings = conflicts.in_commit(cluster, member, through)
      note(edit findings, commits.unsupported(cluster, member, through))
      findings.append(leaders.lacking_at_commit(cluster, member, through))
    }
    :apply(member, index) => {
      note(edit findings, applying.unsupported(cluster, member, index))
      note(edit findings, applying.out_of_order(cluster, member, index))
    }
    :crash(member) | :restart(member) => note(edit findings, losses.crashed(cluster, member))
    :wipe(member) => note(edit findings, losses.wiped(cluster, member))
    :install(member, _) => {
      overlap = cluster.find_overlap(event) else panic("the snapshot is known")
      if not overlap.is_whole() {
        term = max(replica.known_term(), overlap.snapshot.term())
        note(edit findings, losses.truncated(cluster, member, overlap.size + 1, term))
      }

      findings.append(conflicts.in_install(cluster, member, overlap))
      note(edit findings, applying.rewound(cluster, member, overlap.snapshot.size()))
    }
    :compact(member, through) => note(edit findings, compacting.unsafe(cluster, member, through))
    :see_term(_, _) | :save_vote(_, _, _) | :save(_, _) | :save_snapshot(_, _) => {}
  }

  findings
}

fn note(edit findings: List<Finding>, take finding: Finding?) {
  if take finding is some(found) { findings.push(found) }
}

// The commit is supported, contradicts no other, and has no entry that a later leader lacked.
pub spec fn is_safe_commit(cluster: Cluster, member: Str, through: Int) -> Bool {
  commits.has_right(cluster, member, through)
    and conflicts.agrees(cluster, member, through)
    and not any name: Text {
      leaders.was_lacking(cluster, name, member, through)
        or leaders.is_lacking(cluster, name, member, through)
    }
}

// The install cuts nothing that the member had to keep, newly commits nothing that contradicts
// another commit, and doesn't take the state machine back.
pub spec fn is_safe_install(cluster: Cluster, member: Str, overlap: Overlap) -> Bool {
  not losses.cuts_needed(cluster, member, overlap)
    and conflicts.install_agrees(cluster, member, overlap)
    and overlap.snapshot.size() >= (cluster.replica(member).applied?.index else 0)
}

pub spec fn is_safe_election(cluster: Cluster, member: Str, term: Int) -> Bool {
  elections.has_votes(cluster, member, term)
    and not elections.is_second_leader(cluster, member, term)
    and not leaders.lacks_committed(cluster, member, term)
}
