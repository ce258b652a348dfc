# Notes

## Open questions
None.

## Rules that must always hold
1. If two different entries are committed at one position, I'm told, whatever went wrong before.
2. An entry that isn't saved never counts toward a majority, and a commit without a majority of the membership in force is reported.
3. If a member votes for two candidates in one term, I'm told, even if it crashed or was wiped in between.
4. If a committed entry is lost, I'm told at the event that lost it, even if that is a wipe. Only the first entry committed at an index is watched.
5. A correct run gets no complaint, even when uncommitted entries are overwritten or an outdated leader carries on.
6. A crash takes away exactly what wasn't saved.
7. Each fault comes with a few real events of my trace that show it, however long the run, and ends with the one that caused it.
8. If the first commit at an index is of an entry that a later term's leader lacked when elected, I'm told, whichever came first. Only that commit is held against leaders.
9. If a fault rests on a member's lacking an entry or a leadership that it had, the evidence shows the event that took it away. There are three exceptions:
   - The loss of a last copy, where other members had lost theirs before.
   - An uncovered entry of an earlier term, where a member had removed the entry that would cover it.
   - A majority that is counted under an old membership, because the member had removed a newer one.
10. If a member compacts further than its saved snapshots reach, I'm told.
11. Until a snapshot has saved a brought entry, neither it nor any entry after it counts toward a majority or survives a crash.
12. Nothing that a member had saved before a wipe counts toward a commit's majority, makes a compaction safe, or comes back at a restart.
13. Whatever the names, a printed fault has one line, and one more for each event of its evidence.
14. Each conflicting entry is listed at the first event in which each member commits it, and no event lists more than one repeated conflict.

## Other rules
- The rules are Raft's.
- The audit goes on after a fault, and lists every one in order.
- A commit's term is the one that its member leads, or else the latest that it knows of. Any but the first commit at an index is either a repeat or a conflict.
- A leader that had an entry when elected, and no longer leads, isn't blamed for lacking it when it's committed.
- A removal is the event that took an entry out of a member's log at an index, saved or not: a truncation, an overwrite there or earlier, an install's cut, a wipe, a crash, or a restart with no crash before it. It's cited along with the append that stored that copy.
- An apply of a missing entry cites the latest removal at its index, if any, whatever entry that took. So does a commit past the end of the log, at the first index past the end.
- A commit with no majority cites the latest removal of its entry, if any, from each member that lacks it now and is in the membership in force, in either group if that's joint.
- The evidence that a leader lacked an entry is the committer's append, the election, the commit, and the entry's latest removal from that leader before the election, if any. If the leader had it when elected, it's the latest removal before the commit. If that leader is the committer too, and the copy that it commits was stored before that removal, its latest crash shows how the copy came back.
- A commit by a member that isn't a leader cites its latest election, if any, and the event that ended that leadership, which may be a wipe.
- A conflict or an unsupported apply also cites its member's latest crash, if that member's copy was once removed and came back from its disk.
- A vote that is saved but never given doesn't count, either for an election or as a double vote. A vote that is given needn't have been saved.
- A double vote is reported once for each new candidate, and counts for that candidate all the same.
- A double vote cites its member's latest wipe, if that came after the earlier vote that it names, and then no crash. Otherwise it cites the latest crash since that vote, if any.
- A conflict is *repeated* if its member has committed that same entry at that index before, by a commit, a taking or an install, whatever has happened since. Of the conflicts that an event commits, it lists each new one and only the first repeated one, in order of index. An event doesn't commit again what is already within its member's commit index.
- An unsupported commit still counts as a commit, so losing or contradicting its entry is a further fault.
- One event's unsupported commit or lost entry names only the first index affected, for each member that it blames. Each new conflict is a fault of its own.
- A commit has one shortfall. If a leader's new entries lack both a majority and the cover of its own term, the fault names the first without a majority.
- A member's applied index is the highest since it started, even if that apply was a fault. Each apply that doesn't raise it is out of order, and so is an install below it. The fault cites the latest apply or install at that index.
- A member may replace its own uncommitted entry with another of the same term. That is a log mismatch only while another member holds the old one.
- A leader's own log needn't have saved an entry, if a majority of the others have.
- A member that is down still counts toward a majority, with what it saved.
- An entry stops counting as soon as it's truncated, even while the truncation is unsaved.
- A `save` that names less than was already saved is taken as a late report, and changes nothing.
- A `truncate` past the end of a log, a `see_term` of an old term and a `crash` of a member that is down change nothing.
- Where evidence would cite a brought copy's append, it cites the install, and the append that the copy goes back to. The snapshots in between aren't cited. Evidence that has an install also has that snapshot's taking.
- A copy that is reported as unsaved while its save waits also cites the install of the log's first unsaved brought entry. A last copy that is lost in a crash counts as reported so.
- An unsafe compaction cites its member's latest taking or install, if any, even from before a crash or a wipe. It also cites the member's latest wipe, if any.
- An install's faults come in this order: a lost entry, conflicts, and an apply out of order. Its cut is judged before anything is brought, so it can lose an entry that the snapshot has too.
- An append of a brought entry that the log already has changes nothing, so that entry still needs a snapshot to save it.
- If a save waits for the entries of two installs, and a snapshot saves only the first one's, the save takes effect as far as the next unsaved brought entry, just as if it had been recorded then.
- A snapshot that is saved while the log lacks some of its entries saves nothing of the log until it's installed, or saved again.
- A wipe is a fault only if it takes a committed entry out of the last log that has it. As for any other loss, a snapshot or an entry that is only on a disk isn't a copy.
- A wipe doesn't undo what its member did. Its votes still count, its commits stand, and its elections are still judged. One that is wiped while running hasn't crashed, so a wipe is never cited as the latest crash.
- A name with a character below U+0020 is printed quoted and escaped, as a command is. Any other is printed bare, except in a list of names, where all are quoted.
- A member exists from its first event. Membership decides only whose votes and copies count, and one with no voters has no majority.
