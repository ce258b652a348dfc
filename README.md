# logaudit

A Stet package that audits a test run of a Raft-like replicated log. Give it the members' votes, appends, saves, commits, snapshots, crashes and wipes, in order. It rebuilds what each member held in memory and on disk, and reports each broken safety promise, earliest first, with the few events that show it.

Add it with `stet add PATH/TO/THIS/FOLDER you/logaudit`, and then:

```stet
import you/logaudit { Entry, Event, Membership }

fn main() {
  payment = Entry.command(1, "pay ann")
  trace: List<Event> = [
    :vote("a", term: 1, candidate: "a"),
    :vote("b", term: 1, candidate: "a"),
    :elect("a", term: 1),
    :append("a", index: 1, entry: payment),
    :save("a", through: 1),
    :append("b", index: 1, entry: payment),
    :commit("a", through: 1),  // But b hasn't saved it yet.
  ]

  faults = logaudit.audit(Membership.of(["a", "b", "c"]), trace)
  if faults.first() is some(fault) { Console.print("{fault}") }
}
```
```text
event 7: unsupported commit: a committed index 1, but it was saved by ["a"], which isn't a majority of ["a", "b", "c"] (it was unsaved on ["b"])
  3. a becomes leader of term 1
  4. a appends "pay ann" of term 1 at index 1
  6. b appends "pay ann" of term 1 at index 1
  7. a commits through index 1
```
demo/main.stet carries this run on until the entry is lost.

## Calls
| Call | What it does |
|-|-|
| `audit(initial, trace)` | Returns every `Fault`, in order. Each has `at` (its event's number, from 1), a `violation` to match on, and its `evidence`. |
| `Auditor.new(initial)`, `record(event)`, `faults` | The same, one event at a time, as from inside a simulator. |
| `auditor.member(name)` | A member's term, vote and log, both current and saved, and its membership. Reading a member costs as much as its whole log. |
| `auditor.committed(index)` | The first entry that was committed at an index. |
| `Entry.command(term, text)` | An entry. The text is anything that tells commands apart, such as a hash. |
| `Entry.membership(term, membership)` | A change to `Membership.of(voters)` or `Membership.joint(outgoing, voters)`. It's in force for a member as soon as it's in that member's log. |

## Events
Each event starts with its member's name. Log indexes start at 1, and terms at 0.

| Event | Record it when the member |
|-|-|
| `see_term(member, term)` | learns of a term. A vote, an election or an entry of a later term implies this. A later term ends its leadership. |
| `vote(member, term, candidate)` | sends its vote, or counts its own for itself. |
| `save_vote(member, term, candidate)` | has its term and vote on disk. The candidate may be `none`. |
| `elect(member, term)` | becomes leader. |
| `append(member, index, entry)` | puts an entry in its log, unsaved. A different entry there is replaced, and those after it are removed. |
| `truncate(member, from)` | removes the entries from an index on, unsaved. |
| `save(member, through)` | has its log on disk as far as an index, along with any truncation. |
| `commit(member, through)` | raises its commit index. Followers' commits are optional. |
| `apply(member, index)` | gives an entry to its state machine. |
| `snapshot(member, name, through)` | takes a snapshot of its log through an index, under a name that nobody has used. |
| `install(member, name)` | loads anyone's snapshot into its state machine. Record it after a restart too, which loads none by itself. |
| `save_snapshot(member, name)` | has a snapshot on disk, before or after installing it. |
| `compact(member, through)` | discards its entries through an index, even one past its log. |
| `crash(member)`, `restart(member)` | stops, losing all that is unsaved, and starts again. `restart` alone means both. |
| `wipe(member)` | has its disk replaced by an empty one, whether it's running, down or new. It's then down until it restarts. |

If a crash spares unsaved entries, record a `save` just before it.

A `save` names no term, so it saves whatever the log holds when it's recorded. If a write finishes after its entries were overwritten, put its `save` just before the event that overwrote them. A crash then brings back what is really on the disk, though any earlier entries in that write count as saved a little too soon.

A first membership that is committed before any election draws a complaint, since no leader committed it. To record such a start, pass that membership as `initial`, and record each member's `append` and `save` of it. Leave out any commit, apply or snapshot of it until a leader has committed an entry of its own term.

If a member comes back empty, record a `wipe` and then a `restart`, under its old name. It remembers nothing. Both of its logs are empty, both of its terms are 0 with no vote, and it doesn't lead. Its commit and applied indexes are 0, its membership is the initial one, it has no saved snapshot, and no save waits. Anyone can still install and save the snapshots that it took.

A wipe is no fault, even if the member had committed what it held, unless it takes the last copy of a committed entry. What the member did before still stands, so a vote for someone else in the same term is a double vote. Don't record a wipe as a `truncate`, which is judged even for a member that has been removed.

A system in another language can write its events as JSON, such as `{"vote": ["b", 1, "a"]}`, `{"append": ["a", 1, {"term": 1, "content": {"command": "x"}}]}`, `{"snapshot": ["a", "s", 2]}`, `{"crash": "a"}` and `{"wipe": "c"}`. Read an array of them with `json.decode_strict<List<Event>>(text)`.

An event that can't have happened is refused: one by a member that is down (other than a crash, a restart or a wipe), a negative term, an index that is too low, an append that leaves a gap, a save or a snapshot past the end of the log, a snapshot's name that was used before, or an install or a save of an unknown snapshot. `record` then fails with `InvalidEvent`. `audit` stops, and fails with `InvalidTrace`, which holds the faults so far.

## Snapshots
Here c catches up by a snapshot, and acknowledges the next entry before that snapshot is on its disk:

```stet
trace: List<Event> = [
  :vote("a", term: 1, candidate: "a"),
  :vote("b", term: 1, candidate: "a"),
  :elect("a", term: 1),
  :append("a", index: 1, entry: Entry.command(1, "pay ann")),
  :save("a", through: 1),
  :append("b", index: 1, entry: Entry.command(1, "pay ann")),
  :save("b", through: 1),
  :snapshot("a", name: "s", through: 1),
  :save_snapshot("a", name: "s"),
  :compact("a", through: 1),
  :install("c", name: "s"),
  :append("a", index: 2, entry: Entry.command(1, "pay bob")),
  :save("a", through: 2),
  :append("c", index: 2, entry: Entry.command(1, "pay bob")),
  :save("c", through: 2),  // This waits for c to save the snapshot.
  :commit("a", through: 2),
]
```
```text
event 16: unsupported commit: a committed index 2, but it was saved by ["a"], which isn't a majority of ["a", "b", "c"] (it was unsaved on ["c"])
  3. a becomes leader of term 1
  8. a takes snapshot s through index 1
  11. c installs snapshot s
  12. a appends "pay bob" of term 1 at index 2
  14. c appends "pay bob" of term 1 at index 2
  16. a commits through index 2
```
With `:save_snapshot("c", name: "s")` anywhere between the taking and that commit, there's no fault.

**Taking.** A snapshot stands for its entries for good, whatever happens to its taker. Taking one is also a commit through its index, judged like any other. It saves nothing.

**Installing** does four things, in order:
1. The member learns the term of the snapshot's last entry.
2. If its log has all of the snapshot's entries, it stays whole, tail included. Otherwise it's cut at the first index that is missing or differs, and the snapshot *brings* the rest, memberships included, unsaved. The cut is judged for a lost entry as an overwrite is. An install is never a log mismatch.
3. It commits through the snapshot's index.
4. That index becomes its applied index. If it has applied a higher one since it started, that one stays, and this is an apply out of order.

**Saving.** Only a wipe undoes a `save_snapshot`. At that event, and at any later install of that snapshot, a log that has all of its entries is saved through its index. If that much was saved already, the log on disk stays as it is.

Only a saved snapshot saves brought entries. An ordinary `save` that reaches unsaved ones acts as a save through the index before them. The rest of it *waits*, and takes effect once they're saved, for the entries that haven't been removed since. A crash forgets it.

**Compacting.** The member still holds what it discards for every rule, and `member` still shows it. So a member may apply an entry that it has compacted away, without complaint.

## Faults
| Violation | What happened |
|-|-|
| `double_vote` | A member voted for two candidates in one term. |
| `unsupported_election` | A member became leader without the votes of a majority of its membership. |
| `two_leaders` | Two members became leader of one term. |
| `log_mismatch` | A member appended an entry whose index and term another member has, but with other content, or after an entry of another term. |
| `conflicting_commit` | Two different entries were committed at one index. |
| `unsupported_commit` | A member committed past the end of its log. Or it was the first to commit an entry, and it wasn't a leader, or no majority of its membership had saved the entry, or the entry was of another term than the leader's and no majority had saved one of the leader's own that covers it. |
| `lost_entry` | A member removed a committed entry by a truncation, an overwrite or an install's cut, though it had committed it too since it last started, or still knew of the commit's term or a later one. Or a truncation, an install's cut, a crash or a wipe took the last copy. Or the leader of a later term lacked the entry when it was elected, whether that was before the commit or after it, or still led that term and lacked the entry when the commit came. |
| `unsupported_apply` | A member applied something other than the committed entry. |
| `apply_out_of_order` | A member applied an index no higher than one that it had already applied, without restarting. It may skip. Or it installed a snapshot of a lower index. |
| `unsafe_compaction` | A member compacted through an index above 0 that none of its saved snapshots reaches. |

A conflict is *repeated* if its member has committed that same entry at that index before, whatever has happened since. An event lists each new conflict that it commits, and only the first repeated one.

An entry of any term but the leader's is covered by a later one of the leader's own term that the same commit includes. If the commit stops short of those, just one entry can cover it: the first of the unbroken run of the leader's own that ends its log. So a log whose terms go back down after the leader's own has no such cover, since voters go by a log's last term.

Being outdated is no fault: an old leader may go on appending, and may commit whatever these rules allow. When an entry is first committed, every election so far of a later term is judged by its winner's log at that election, saved or not, whatever has happened since. The commit reports each member at most once: for its most recent election that fails, at the first index where that one fails.

A member's second election in one term, an unsafe membership change and a vote that is given unsaved aren't faults in themselves. Each is reported only when it does harm, by breaking a rule in the table.

## What's proved, and what's only tested
These are proved for every trace, of each call that returns. The claims are on `audit` and `Auditor` in logaudit.stet, and the laws about several events are in proved.stet.

If two entries are committed at one index, the conflict is reported, and from then on only the first counts as *the committed entry*. Losing the second isn't reported, even if it was the one that had a majority.

**The calls**
- `audit` returns exactly the faults that an `Auditor` finds in the same events, so all that follows holds of both. If it stops at an invalid event, it keeps every fault before that.
- An event is refused only if it can't have happened, and then it changes nothing.
- No fault is ever withdrawn, and they come in the order of their events.
- A fault's evidence is real events of the trace, in order, and ends with the one that caused it.

**A member's state**
- Each event changes its member's log, term, vote, leadership, and commit and applied indexes as described above, and changes no other member. A vote in an old term leaves the current vote alone.
- Only a member's own `save`, or a snapshot that it has saved, puts entries on its disk. A crash leaves exactly the log, term and vote that were saved.
- A wipe is always accepted, and leaves its member down, with no entry, term, vote, leadership, saved snapshot or waiting save.
- Until a wiped member saves something, whatever it appends or installs, none of its entries counts toward a majority, each compaction above 0 is reported, and a restart leaves it empty.
- A snapshot always stands for the entries that it was taken of.
- An entry that an install brought needs a saved snapshot. Until it has one, neither it nor any entry after it reaches the disk or counts toward a majority.
- A saved snapshot saves the log only through its own index. A waiting save then goes on, but stops at the next unsaved brought entry.

**What's always reported**
- Two different entries committed at one index, by commits, takings or installs, whatever else has gone wrong. Each conflicting entry is listed at the first event in which each member commits it, and no event lists more than one repeated conflict.
- Two votes by a member for different candidates in one term, two leaders of one term, and an election without a majority's votes.
- A member that applies an index again, or a lower one, without restarting.
- A compaction past every snapshot that its member has saved since its latest wipe, if any.
- A first commit of an entry that isn't on the disks of a majority of the latest membership in the committer's log, and of both groups if that is joint.
- An event that takes a committed entry out of the last log that had it. Any member's log counts, even if it's unsaved, or that member is down or has left the membership. A snapshot doesn't count, even a saved one.
- A member that removes a committed entry by a truncation, an overwrite or an install's cut, when it should know better. That is when it has committed the entry itself since it last started, or knows of the commit's term or a later one.
- A leader that lacked a committed entry when it won a later term than the commit's. It's reported at the election or the commit, whichever is second. So is one that still leads such a term, and lacks the entry when the commit comes.

**What draws no complaint**
- A commit, a taking, an install, a compaction, an election, an append, a truncation, a crash, a wipe or an apply draws a complaint exactly when it breaks a rule in the table of faults, as NOTES.md refines it. So a supported commit draws none, even an outdated leader's, unless it conflicts with another or a later leader lacks its entry.
- A vote is a fault only after one for someone else in that term. `see_term`, `save_vote`, `save` and `save_snapshot` never are.
- A wipe is never a fault if each committed entry that it takes is in another member's log.
- Truncating uncommitted entries is never a fault. Overwriting them can only be a log mismatch, where another member's log contradicts the new entry.

These are only tested:
- That the evidence shows the fault, and is only a few events. It cites the removals behind a missing majority, a leader's missing entry and an apply or a commit of a missing one, the end of a committer's leadership, the crash that brought back a wrongly committed or applied entry, the wipe or crash between two votes, and the wipe before an unsafe compaction. It traces a brought copy to its append. NOTES.md has the exact rules, and lists the faults that cite no removal. Evidence can't show that something didn't happen, so that a log never had an entry, or that nobody else saved it, is the auditor's word.
- A fault's details beyond those above, such as the first entry that a conflict names, which repeated conflict is listed, the index, entry and election that a lost entry names, an unsupported commit's index and shortfall, the kind of a bad apply, and which faults a bad install has.
- How many faults one event has, and that their number grows no faster than the trace and the entries that installs bring.
- That a correct Raft never breaks these rules. The proofs say that the auditor follows them, and not that they're the right ones.
- The starting term and membership, the membership after a wipe, which term an install teaches its member, the rest of what `member` and `committed` return, which problem a refusal names, the wording, that no name splits a printed line, and JSON.

The tests compare every fault, with its evidence, and every member's state with a plain model on arbitrary events. They also read each of those faults from its evidence alone, and then beside the members' earlier states. They audit a simulated Raft with lost messages, crashes, membership changes, snapshots and replaced disks, both correct and with fifteen planted bugs. No trace of a real system has been tried. That no call panics isn't proved: internal indexes are checked at run time.

The auditor keeps the whole trace in memory. Two million events from five members took about a second and 470 MB (test/long_trace.stet). Committing 200,000 entries after 20,000 later elections took about the same time and memory (test/late_commits.stet). A split brain of 600,000 events and 4,000 restarts gave 104,000 faults in half a second and 270 MB (test/split_brain.stet). A run of 1.1 million events whose 200,000 faults each cite a removal took 0.6 seconds and 590 MB (test/many_removals.stet).

A log of 200,000 entries with 10,000 snapshots, and 10,000 restarts that install one, took 0.35 seconds and 360 MB, against 0.26 seconds and 270 MB without them (test/many_snapshots.stet). That holds whether or not the snapshots are saved. Each snapshot costs about 4 KB, and 8 bytes more for each 256 entries. So ten times that run took 12 seconds and 6.3 GB, against 3 seconds and 2.7 GB.

The same log with 10,000 snapshots, each installed after a wipe, took 0.4 seconds and 370 MB (test/many_wipes.stet).

An early conflict adds little. Four ways for a member to start again 10,000 times each took about a sixth longer with one, and twice the run took twice as long (test/early_conflict.stet, and test/any_recovery.stet for drawn ways). With 20,000 conflicting entries, 1,000 rounds of installing an old snapshot and then the latest gave 41,999 faults in 0.1 seconds (test/repeated_conflicts.stet).

These runs are still slow, since each such event reads a long log, so twice the run takes about four times as long:
- A member keeps switching between snapshots that conflict, where they share a long start or it holds thousands of losing entries.
- A member keeps cutting a long saved log, by a truncation or an install, and getting it back in a crash. 8,000 such rounds took 16 seconds and 1.6 GB.
- Thousands of separate conflicts are scattered through a log, and a member keeps losing that log beyond the latest snapshot that another has used. With every other entry in conflict, 10,000 wipes took a minute.
- A member keeps winning elections while it lacks thousands of entries that were committed in that term or a later one.

Each append is compared with every member that has ever had an event, so time grows with the number of names too. Two million events took 2 seconds with 20 names, 16 with 200, and 110 with 1,000.

Removed entries are kept too. So a run that does nothing but remove entries costs the most for its length: two million appends, nearly all overwritten, took about a second and 870 MB.

## Working on the package
| Where | What's there |
|-|-|
| tests/ | The tests, which `stet test` runs. A few modules also have their own beside them, such as log.tests. |
| test/ | Scripts, which `stet test --scripts` builds and runs too. Each audits a run that's too long for a test, to check its time or memory. They're built from the pieces in test/shared/. |
