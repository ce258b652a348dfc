// Says which rules apply to which events.

import ../cluster { Cluster }
import ../event { Event }
import ../fault { Finding }
import ./commits
import ./elections

// Judges an event that `refusal` has accepted, by the state of the cluster just before it.
pub fn judge(cluster: Cluster, event: Event) -> List<Finding> {
  match event {
    :vote(member, term, candidate) =>
      listed(elections.double_vote(cluster, member, term, candidate))
    :elect(member, term) => listed(elections.unsupported_election(cluster, member, term))
      + listed(elections.two_leaders(cluster, member, term))
    :commit(member, through) => commits.conflicts(cluster, member, through)
      + listed(commits.unsupported(cluster, member, through))
    :see_term(_, _) | :save_vote(_, _, _) | :save(_, _) => []
    :append(_, _, _) | :truncate(_, _) | :apply(_, _) | :crash(_) | :restart(_) => []
  }
}

fn listed(take finding: Finding?) -> List<Finding> {
  if finding is some(found) { [found] } else { [] }
}
