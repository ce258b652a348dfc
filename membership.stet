// Who may vote, and how many of them make a majority.

import json { Json }

// During a joint change, `outgoing` holds the voters of the membership that is being replaced.
pub data Membership { voters: Set<Text>, outgoing: Set<Text> = Set() }

pub Membership is Json

pub fn Membership.of(voters: [Text]) -> Membership { Membership { voters: Set.of(voters) } }

// The membership in the middle of a change, which needs a majority of both groups.
pub fn Membership.joint(outgoing: [Text], voters: [Text]) -> Membership {
  Membership { voters: Set.of(voters), outgoing: Set.of(outgoing) }
}

// Whether the supporters are more than half of the voters, and of the outgoing ones if there are
// any. A supporter from outside counts for nothing.
pub fn Membership.is_majority(self, supporters: [Text]) -> Bool {
  claim result
    == (outnumber(@voters, supporters)
      and (@outgoing.is_empty() or outnumber(@outgoing, supporters)))

  is_over_half(@voters, supporters)
    and (@outgoing.is_empty() or is_over_half(@outgoing, supporters))
}

fn is_over_half(voters: Set<Text>, supporters: [Text]) -> Bool {
  2 * voters.count(voter => supporters.has(voter)) > voters.size
}

Membership is Shown {
  fn text(self) -> Text {
    voters = @voters.keys().sorted()
    if @outgoing.is_empty() {
      "{voters}"
    } else {
      "{@outgoing.keys().sorted()} joint with {voters}"
    }
  }
}

// More of the voters are among the supporters than aren't.
pub spec fn outnumber(voters: Set<Text>, supporters: [Text]) -> Bool {
  voters.keys().count(voter => supporters.has(voter))
    > voters.keys().count(voter => not supporters.has(voter))
}

// Two groups with no member in common can't both be a majority.
pub proof fn majorities_meet(membership: Membership, a: [Text], b: [Text]) {
  require membership.is_majority(a), membership.is_majority(b)

  claim any member in a { b.has(member) }

  // Their two counts of the voters add up to more voters than there are.
  counts_overlap(membership.voters.keys(), voter => a.has(voter), voter => b.has(voter))
}
