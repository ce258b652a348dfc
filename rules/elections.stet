// The rules for votes and elections.

import ../cluster { Cluster }
import ../fault { Finding, Violation }

// A vote that has been given stands whether or not it was saved, since the candidate may count it.
pub fn double_vote(cluster: Cluster, member: Str, term: Int, candidate: Str) -> Finding? {
  claim (result is not none) == is_second_vote(cluster, member, term, candidate)
  claim if result is some(found) { is_double_vote(found.violation, member, term) }

  if cluster.has_voted(member, term, candidate) { return none }
  first = try cluster.ballots_in(term).first_where(ballot => ballot.voter == member)
  prove cluster.has_voted(member, term, first.candidate)

  // A wipe takes even a saved vote, so no crash is needed to explain that it was forgotten.
  replica = cluster.replica(member)
  var earlier: List<Int> = [first.at]
  if replica.trail.wiped_at is some(wipe) and wipe > first.at {
    earlier.push(wipe)
  } else if replica.trail.crashed_at is some(crash) and crash > first.at {
    earlier.push(crash)
  }

  Finding { violation: :double_vote(member, term, first.candidate, candidate), earlier }
}

pub fn unsupported_election(cluster: Cluster, member: Str, term: Int) -> Finding? {
  claim (result is none) == has_votes(cluster, member, term)
  claim if result is some(found) { found.violation is :unsupported_election(_, _, _, _) }

  replica = cluster.replica(member)
  membership = cluster.membership(replica)
  ballots = cluster.ballots_in(term).filter(ballot => ballot.candidate == member)
  voters = ballots.map(ballot => ballot.voter)
  prove every voter: Text { voters.has(voter) == cluster.has_voted(voter, term, member) }
  if membership.is_majority(voters) { return none }

  Finding {
    violation: :unsupported_election(member, term, voters, membership),
    earlier: ballots.map(ballot => ballot.at) + replica.membership_evidence(),
  }
}

pub fn two_leaders(cluster: Cluster, member: Str, term: Int) -> Finding? {
  first = try cluster.leaders.get(term)
  if first.member == member { return none }
  Finding { violation: :two_leaders(term, first.member, member), earlier: [first.at] }
}

// The member has voted in this term, but not yet for this candidate.
pub spec fn is_second_vote(cluster: Cluster, member: Str, term: Int, candidate: Str) -> Bool {
  not cluster.has_voted(member, term, candidate)
    and any other: Text { cluster.has_voted(member, term, other) }
}

pub spec fn is_double_vote(violation: Violation, member: Str, term: Int) -> Bool {
  violation is :double_vote(voter, when, _, _) and voter == member and when == term
}

// A majority of the member's membership has voted for it in this term, and of both groups if that
// is joint.
pub spec fn has_votes(cluster: Cluster, member: Str, term: Int) -> Bool {
  membership = cluster.membership(cluster.replica(member))
  most_chose(cluster, membership.voters, member, term)
    and (membership.outgoing.is_empty() or most_chose(cluster, membership.outgoing, member, term))
}

spec fn most_chose(cluster: Cluster, voters: Set<Text>, member: Str, term: Int) -> Bool {
  2 * voters.keys().count(voter => cluster.has_voted(voter, term, member)) > voters.size
}

pub spec fn is_second_leader(cluster: Cluster, member: Str, term: Int) -> Bool {
  cluster.first_leader(term) is some(first) and first != member
}

pub spec fn is_two_leaders(violation: Violation, term: Int) -> Bool {
  violation is :two_leaders(when, _, _) and when == term
}
