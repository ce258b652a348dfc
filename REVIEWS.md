# Reviews

## 2027-01-09, after the wipe event (b3ae7c9)
Two bugs, both in the cost of auditing a run that has a conflicting commit. No wrong verdict or panic was found.

**Tried,** from a separate package that imports this one and reads JSON:
- 100,000 random traces with all sixteen events, against a second model that I wrote after reading README.md, NOTES.md and the code. Of those, 2,000 let logs grow to several hundred entries. Every fault, its words, its evidence and each member's final state agreed.
- Six of the ticket's seven cases, the largest and smallest terms and indexes, empty and odd names, and malformed JSON.
- Long runs of rolling wipes with a new leader each time, of catching up by appends or from an old snapshot, and of truncations that a crash undoes.

The members below are a, b and c, and d is an outsider. "Stores" means appends and saves. "The usual start" is the ticket's ten events, in which all three store x and a commits it.

### Bugs
**1. A member that installs an old snapshot before the latest has all its conflicts listed again, each time, which can fill the memory.**

Input:
1. d appends z1, z2 and z3 of term 0, and commits through 3.
2. a wins term 1 with b's vote. Both store x1, x2 and x3, and a commits through 3.
3. a takes the snapshots `old` through 1 and `new` through 3, and c installs `new`. That is event 23, and lists c's three conflicts.
4. c is wiped, restarts, installs `old`, and installs `new`. A plain restart in place of the wipe does the same.

Right answer: the last install names only the first conflict that it repeats. NOTES.md says that "a member that installs the same losing entries again doesn't have them all listed again". That is what happens if c doesn't install `old`.

What it did: event 27 lists the conflicts at both 2 and 3 again. That fits NOTES.md's narrower words about the "previous taking or install", but not the promise that they're there for. Loading a backup or one's own old snapshot, and then the leader's latest, is an ordinary way to catch up.

At size, d commits 20,000 entries. Then in each of 1,000 rounds, a and b store 20 others, a commits each and takes a snapshot, and c is wiped, restarts, and saves and installs first round 1's snapshot and then the latest. Those 127,004 events gave **10,011,021 faults, in 21 s and 12.6 GB**. Without the old snapshot, they gave 41,001 faults in 0.1 s and 120 MB. Half the run gave a quarter of the faults.

**2. After one conflicting commit, a run with many wipes can take minutes.**

Input: d appends one entry of term 0 and commits it, and a wins term 1. In each round, a, b and c store 20 entries and a commits each. Then c takes a snapshot of them all, is wiped, restarts, and saves and installs that snapshot. In round 1, a takes a snapshot too.

Right answer: the same faults, in about the time that the run takes without d's two events, which is 0.3 s for 10,000 rounds and 1 s for 20,000.

What it did: it took **60 s and 241 s**. README.md named this slow case only where no other member had used a snapshot of that log, and here a has.

### For the owner to decide
Each of these was seen, and looks deliberate.
1. **After a conflict, losing the second entry isn't reported.** a commits x at index 1 alone. b wins term 2, and b and c store z there and commit it. Then b truncates z, and c is wiped with the last copy. The conflict is reported, but neither removal is, since only the first entry at an index is watched. That is so even where the first commit had no majority and the second had one. Rule 4 in NOTES.md has no such exception.
2. **A saved snapshot isn't a copy, so a run that loses nothing can be told that it lost an entry.** After the usual start, a takes s through 1. b is wiped, restarts, saves s and crashes. c and a are wiped, and then b restarts and installs s. The wipe of a is reported as taking the last copy of x, though x was on b's disk and comes back. Wiping all three and restoring them from a snapshot is reported too. This bears on open question 1.
3. **Any log is a copy, even that of an outsider that is down for good.** After the usual start, d stores x and crashes, and a, b and c are all wiped. There's no fault, unless the trace goes on to something that needs x, such as a later term's election.
4. **A wiped member may skip rebuilding its state machine.** With x and y committed, c is wiped, restarts, stores both, and applies only index 2, with no install. There's no fault, since an apply may skip, though c's state lacks x.
5. **A wiped leader may lead its old term again, with an empty log.** After the usual start, a is wiped, restarts and is elected in term 1 on the old votes. There's no fault until it does harm.
6. **Some evidence leaves out the wipe that explains the fault.** That is so for a double vote (open question 2), and for each of rule 9's three exceptions. For example, a and b store the entry that would cover an earlier term's, b is wiped, and a commits the earlier one. The evidence has only that entry's append, the election and the commit.

## 2027-01-09, a second look at the same code (ceb5c12)
Four more bugs: two in the cost of a run that has a conflicting commit, and two small ones in what's reported. No panic was found, and no event was wrongly passed or blamed by the written rules. The bugs and questions above are all still open.

**Tried,** from a separate program that adds this package and reads JSON:
- 20,000 runs of a new, correct Raft that I wrote from the protocol, so that they test the rules themselves. It has partitions, late replies, leaders that send before they save, learners, joint and single-member changes, leaders that remove themselves, crashes and snapshots, but no wipes. None drew a complaint or a refusal.
- The ticket's promise about traces without a wipe, against the code before it (343407b). 10,000 of those runs with events dropped or changed gave the same 56,551 faults and 1,606 refusals, word for word. A million events took no longer.
- Memberships in JSON, repeated keys and voters, nulls, fractions and terms past 2^53. Each was read exactly or refused.
- Long runs of restarts, with different ways of catching up, with and without a conflict.

The members and words are as above. In bugs 1 and 2, d appends one entry of term 0 and commits it, and a wins term 1 with b's vote. Then in each round, a and b store 20 entries and a commits each.

### Bugs
**1. After one conflicting commit, a member that restarts and commits in two steps makes the audit take minutes.**

Input: in round 1, b takes and saves the snapshot s through 20. At the end of every round, b restarts, installs s, and commits through the end of its log. That is the ordinary way to start from one's only snapshot.

Right answer: the same faults, in about the time that the run takes without d's two events, which is 0.4 s for 10,000 rounds and 1 s for 20,000. README.md says that restarts which install a snapshot are cheap "after an early conflict too".

What it did: it took **23 s and 96 s**, for one fault a round. No wipe or snapshot is needed. If b just restarts, commits through 20 and then commits the rest, 10,000 rounds took 56 s, against 0.8 s with a single commit. Installing an old snapshot and then the latest took 33 s. Those last three were timed on a busy machine.

**2. The slow wipe above (its bug 2) happens with plain restarts too.**

Input: in each round, c also appends the 20 entries, and never saves. It takes a snapshot of its whole log, restarts, and installs that snapshot. Nobody else uses one.

Right answer: as for bug 1. Without d's events, 10,000 rounds take 0.5 s and 20,000 take 2 s. README.md says that this is cheap "whether or not the snapshots are saved", and names only wipes as slow.

What it did: it took **32 s and 178 s**.

**3. A member that loses its conflicting entries in a restart, and is sent them again, has all the conflicts listed again.**

Input: a wins term 1, a and b store x, y and z, and a commits through 3. d appends z1, z2 and z3 of term 0, and commits through 3, which is event 20. It restarts, appends the same three, and commits through 3 again, which is event 25.

Right answer: event 25 names only index 1. NOTES.md says that when the same member commits a losing entry "after a restart, each commit names only the first of the conflicts that it repeats". That is what happens if d had saved them.

What it did: event 25 lists all three again. The report still grows no faster than the trace, so it may be NOTES.md that should change.

**4. A refusal says that a wiped member has crashed.**

Input: `[{"wipe": "c"}, {"vote": ["c", 1, "c"]}]`.

Right answer: a refusal that says that c is down, or was wiped. NOTES.md says that a member "that is wiped while running hasn't crashed". Leaving out the restart after a wipe is an easy mistake, and the trace has no crash to look for.

What it did: `event 2 is invalid: the member has crashed, and hasn't restarted`.

### For the owner to decide
Each of these was seen.
1. **Looking at a member costs as much as its whole log.** A simulator that reads `auditor.member(name).leads` after each of 100,000 events took 66 s, against 0.03 s for the audit alone. Twice the run takes four times as long. The call copies both logs, as its comment says, but README.md doesn't warn of that, and there's no other way to read a term or a leader.
2. **A member may apply an entry that it has discarded.** With x and y committed, a takes `old` through 1 and `new` through 2, saves `new` and compacts through 2. It restarts, installs `old`, and applies index 2. There's no fault, though `old` was never on its disk and y is no longer in its real log. Nor is there one if it installs nothing, and applies from index 1. So loading the wrong snapshot at a restart can go unreported.
3. **The evidence for a removed entry doesn't show why the member should have known better.** All three store x in term 1, a first commits it in term 3, and c truncates it. That is no fault if c has seen only term 2, and a lost entry if it has seen term 3 or committed x. The evidence is two appends, a's commit and the truncation, all of which the clean run has too. It cites neither c's term or commit, nor the election that gives a's commit its term.
4. **A write that finishes after its entries were overwritten can't be recorded when it finishes.** After the usual start, b appends y at 2. c wins term 2 and stores w at 2, and b overwrites y with w. Then b's write of y finishes, which can only be put as a save through 2. That counts w as saved, so c's commit of it passes. If the log has become shorter than the write, the save is refused and the audit stops. README.md doesn't say what a system with background writes should record.
5. **A cluster that starts with a committed entry gets a complaint.** All three store the first membership at index 1 and commit it before any election, as some Raft libraries do when they bootstrap. That is an unsupported commit, by a member that "isn't a leader". README.md doesn't say how to record such a start.
6. **Two faults have words that can mislead.** After a saves s, is wiped, restarts and compacts, it's told that it "had saved no snapshot that reaches it", though it had, before the wipe. And a leader of term 1 that commits a saved entry of term 2, as it can if terms are forgotten in a restart, gets the shortfall `earlier_term`. The table in README.md has that rule only for an entry of an earlier term.
