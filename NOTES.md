# Notes

## Open questions
None.

## Rules that must always hold
1. If two different entries are committed at one index, I'm told, whatever went wrong before. Each conflicting entry is listed at the first event in which each member commits it, and no event lists more than one repeated conflict.
2. A commit without a majority of the membership in force is reported, and an entry that isn't saved never counts toward one.
3. If a member votes for two candidates in one term, I'm told, even if it crashed or was wiped in between.
4. If the first entry committed at an index is lost, I'm told at the event that lost it, even if that is a wipe. If a leader of a later term than that first commit's lacked it when elected, I'm told, whichever came first.
5. If a member compacts further than its saved snapshots reach, I'm told.
6. A correct run gets no complaint, even when uncommitted entries are overwritten or an outdated leader carries on.
7. A crash takes away exactly what wasn't saved. Until a snapshot has saved a brought entry, neither it nor any entry after it is saved.
8. Nothing that a member had saved before a wipe counts toward a majority, makes a compaction safe, or comes back at a restart.
9. Each fault comes with a few real events of my trace that show it, however long the run, and ends with the one that caused it.
10. If a fault rests on a member's lacking an entry or a leadership that it had, the evidence shows the event that took it away. There are three exceptions:
    - The loss of a last copy, where other members had lost theirs before.
    - An uncovered entry of another term than the leader's, where a member had removed the entry that would cover it.
    - A majority that is counted under an old membership, because the member had removed a newer one.
11. Whatever the names, a printed fault has one line, and one more for each event of its evidence.

## Other rules
These add to README.md, and use its words.

### Members and their logs
- A member exists from its first event. Membership decides only whose votes and copies count, and one with no voters has no majority.
- A saved entry counts toward a majority even while its member is down, and stops counting as soon as it's truncated, even while the truncation is unsaved. The leader's own copy isn't needed, if a majority of the others have saved theirs.
- These change nothing: a `save` that names less than was already saved, a `truncate` past the end of a log, a `see_term` of an old term, and a `crash` of a member that is down.
- A brought entry still needs a snapshot to save it after its member appends that same entry again.
- If a save waits for the entries of two installs, and a snapshot saves only the first one's, the save takes effect as far as the next unsaved brought entry, just as if it had been recorded then.

### Which faults an event has
- A vote counts when it's given, whether or not it was saved. One that is saved but never given counts neither for an election nor as a double vote.
- A double vote is reported once for each new candidate, beside the member's first in that term, and counts for the new one all the same.
- A commit's term is the one that its member leads, or else the latest that it knows of.
- An unsupported commit still counts as a commit, so losing or contradicting its entry is a further fault. Any later commit at that index needs no support, and is either a repeat or a conflict.
- An event doesn't commit again what is already within its member's commit index. Each conflict that it lists is a fault of its own, in order of index.
- An unsupported commit or a lost entry names only the first index affected, for each member that it blames. A commit has one shortfall, so if its entries lack both a majority and a cover, it names the first without a majority.
- A member may replace its own uncommitted entry with another of the same term. That is a log mismatch only while another member holds the old one.
- A member's applied index is the highest since it started, even if that apply was a fault.
- An install's faults come in this order: a lost entry, conflicts, and an apply out of order. Its cut is judged before anything is brought, so it can lose an entry that the snapshot has too.

### What the evidence cites
- A fault that rests on a missing entry cites its latest *removal*, if any, along with the append that stored that copy. A removal is the event that took an entry out of a member's log, saved or not: a truncation, an overwrite there or earlier, an install's cut, a wipe, a crash, or a restart with no crash before it.

  | Fault | The removal that it cites is the latest |
  |-|-|
  | An apply of a missing entry | at that index, whatever entry it took. |
  | A commit past the end of the log | at the first index past the end, whatever entry it took. |
  | A commit with no majority | of that entry, from each member that lacks it now and is in the membership in force, in either group if that's joint. |
  | A leader that lacked an entry | of that entry from the leader before its election, or before the commit if it had the entry when elected. The committer's append, the election and the commit are cited too. |

- A conflict or an unsupported apply also cites its member's latest crash, if that member's copy was once removed and came back from its disk. So does a leader that lacked an entry, if it's the committer too and its copy was stored before the cited removal. A wipe is never cited as a crash.
- A commit by a member that isn't a leader cites its latest election, if any, and the event that ended that leadership, which may be a wipe.
- A double vote cites its member's latest wipe, if that came after the first vote, and then no crash. Otherwise it cites the latest crash since that vote, if any.
- An apply out of order cites the latest apply or install at the member's applied index.
- An unsafe compaction cites its member's latest taking or install, even from before a crash or a wipe, and its latest wipe, if it has had those.
- Where evidence would cite a brought copy's append, it cites the install, and the append that the copy goes back to, but not the snapshots in between. Evidence that has an install also has that snapshot's taking.
- A copy that is reported as unsaved, or as a last copy that a crash took, while its save waits also cites the install of the log's first unsaved brought entry.

### Printing
- A name with a character below U+0020 is printed quoted and escaped, as a command is. Any other is printed bare, except in a list of names, where all are quoted.
