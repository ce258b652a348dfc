// Laws about several calls. This file is only here for its proofs, and users can't import it.

import ./logaudit { Auditor, Event, has_conflict }

pub data Commit { member: Text, through: Int }

// Two different entries that are committed at one index are reported, whatever came before the
// first commit or between the two.
pub fn conflicts_are_reported(
  edit auditor: Auditor,
  first: Commit,
  between: [Event],
  second: Commit,
  index: Int,
) -> ProofOnly<Bool> {
  require 1 <= index <= min(first.through, second.through)

  claim if succeeds { result }

  spec one = auditor.entry(first.member, index)
  auditor.record(:commit(first.member, first.through))
  for event in between {
    invariant if one is some(entry) { auditor.accounts_for(index, entry) }

    auditor.record(event) catch _ { continue }
  }

  spec other = auditor.entry(second.member, index)
  auditor.record(:commit(second.member, second.through))
  proof_only(one is none or other is none or one == other or has_conflict(auditor.faults, index))
}
