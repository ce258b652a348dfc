# Notes

## Open questions
- **Which protocol?** SPEC.md names none. The rules are Raft's, since it has numbered terms, votes and one log.
- **When is a membership in force?** For each member, from the moment that it's in that member's log, committed or not, as in Raft. A system that switches only on commit or on apply may get false reports during a change.
- **The first fault, or all of them?** SPEC.md asks for the first moment, and also that conflicting commits are always reported, though some other fault nearly always comes before one. So the audit goes on, and lists every fault in order.

## Rules that must always hold
1. If two different entries are committed at one position, I'm told, whatever went wrong before.
2. An entry that isn't saved never counts toward a majority, and a commit without a majority of the membership in force is reported.
3. If a member votes for two candidates in one term, I'm told, even if it crashed in between.
4. If a committed entry is lost, I'm told at the event that lost it.
5. A correct run gets no complaint, even when uncommitted entries are overwritten or an outdated leader carries on.
6. A crash takes away exactly what wasn't saved.
7. Each fault comes with a few real events of my trace that show it, and ends with the one that caused it.
