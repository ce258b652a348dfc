# Reviews

## 2027-01-09, after the wipe event (b3ae7c9)
Two bugs, both in the cost of auditing a run that has a conflicting commit. No wrong verdict or panic was found.

**Tried,** from a separate package that imports this one and reads JSON:
- 100,000 random traces with all sixteen events, against a second model that I wrote after reading README.md, NOTES.md and the code. Of those, 2,000 let logs grow to several hundred entries. Every fault, its words, its evidence and each member's final state agreed.
- Six of the ticket's seven cases, the largest and smallest terms and indexes, empty and odd names, and malformed JSON.
- Long runs of rolling wipes with a new leader each time, of catching up by appends or from an old snapshot, and of truncations that a crash undoes.

The members below are a, b and c, and d is an outsider. "Stores" means appends and saves. "The usual start" is the ticket's ten events, in which all three store x and a commits it.

### Bugs
**1. A member that installs an old snapshot before the latest has all its conflicts listed again, each time, which can fill the memory.**

Input:
1. d appends z1, z2 and z3 of term 0, and commits through 3.
2. a wins term 1 with b's vote. Both store x1, x2 and x3, and a commits through 3.
3. a takes the snapshots `old` through 1 and `new` through 3, and c installs `new`. That is event 23, and lists c's three conflicts.
4. c is wiped, restarts, installs `old`, and installs `new`. A plain restart in place of the wipe does the same.

Right answer: the last install names only the first conflict that it repeats. NOTES.md says that "a member that installs the same losing entries again doesn't have them all listed again". That is what happens if c doesn't install `old`.

What it did: event 27 lists the conflicts at both 2 and 3 again. That fits NOTES.md's narrower words about the "previous taking or install", but not the promise that they're there for. Loading a backup or one's own old snapshot, and then the leader's latest, is an ordinary way to catch up.

At size, d commits 20,000 entries. Then in each of 1,000 rounds, a and b store 20 others, a commits each and takes a snapshot, and c is wiped, restarts, and saves and installs first round 1's snapshot and then the latest. Those 127,004 events gave **10,011,021 faults, in 21 s and 12.6 GB**. Without the old snapshot, they gave 41,001 faults in 0.1 s and 120 MB. Half the run gave a quarter of the faults.

**2. After one conflicting commit, a run with many wipes can take minutes.**

Input: d appends one entry of term 0 and commits it, and a wins term 1. In each round, a, b and c store 20 entries and a commits each. Then c takes a snapshot of them all, is wiped, restarts, and saves and installs that snapshot. In round 1, a takes a snapshot too.

Right answer: the same faults, in about the time that the run takes without d's two events, which is 0.3 s for 10,000 rounds and 1 s for 20,000.

What it did: it took **60 s and 241 s**. README.md named this slow case only where no other member had used a snapshot of that log, and here a has.

### For the owner to decide
Each of these was seen, and looks deliberate.
1. **After a conflict, losing the second entry isn't reported.** a commits x at index 1 alone. b wins term 2, and b and c store z there and commit it. Then b truncates z, and c is wiped with the last copy. The conflict is reported, but neither removal is, since only the first entry at an index is watched. That is so even where the first commit had no majority and the second had one. Rule 4 in NOTES.md has no such exception.
2. **A saved snapshot isn't a copy, so a run that loses nothing can be told that it lost an entry.** After the usual start, a takes s through 1. b is wiped, restarts, saves s and crashes. c and a are wiped, and then b restarts and installs s. The wipe of a is reported as taking the last copy of x, though x was on b's disk and comes back. Wiping all three and restoring them from a snapshot is reported too. This bears on open question 1.
3. **Any log is a copy, even that of an outsider that is down for good.** After the usual start, d stores x and crashes, and a, b and c are all wiped. There's no fault, unless the trace goes on to something that needs x, such as a later term's election.
4. **A wiped member may skip rebuilding its state machine.** With x and y committed, c is wiped, restarts, stores both, and applies only index 2, with no install. There's no fault, since an apply may skip, though c's state lacks x.
5. **A wiped leader may lead its old term again, with an empty log.** After the usual start, a is wiped, restarts and is elected in term 1 on the old votes. There's no fault until it does harm.
6. **Some evidence leaves out the wipe that explains the fault.** That is so for a double vote (open question 2), and for each of rule 9's three exceptions. For example, a and b store the entry that would cover an earlier term's, b is wiped, and a commits the earlier one. The evidence has only that entry's append, the election and the commit.
