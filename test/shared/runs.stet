// The pieces that the scripts build their long runs from.

import logaudit { Auditor, Entry, Membership }

pub const entries_per_round = 20

pub fn three_members() -> Auditor { Auditor.new(Membership.of(["a", "b", "c"])) }

// What the leader of term 1 puts at an index.
pub fn entry(index: Int) -> Entry { Entry.command(1, "command {index}") }

// A leader wins with its own vote and one other.
pub fn win(edit auditor: Auditor, leader: Text, term: Int, voter: Text) {
  auditor.record(:vote(leader, term, leader))
  auditor.record(:vote(voter, term, leader))
  auditor.record(:elect(leader, term))
}

// Each member appends the entry at an index, and saves it.
pub fn store(edit auditor: Auditor, members: [Text], index: Int) {
  for member in members {
    auditor.record(:append(member, index, entry(index)))
    auditor.record(:save(member, index))
  }
}

// The members store the entries at the indexes `from..=to`, and a commits each.
pub fn replicate(edit auditor: Auditor, members: [Text], from: Int, to: Int) {
  for index in from..=to {
    store(edit auditor, members, index)
    auditor.record(:commit("a", index))
  }
}

// A round, in which a and b store the entries after the first `size`. Returns their logs' new size.
pub fn run_round(edit auditor: Auditor, size: Int) -> Int {
  replicate(edit auditor, ["a", "b"], size + 1, size + entries_per_round)
  size + entries_per_round
}
