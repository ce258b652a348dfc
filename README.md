# logaudit

This Stet package checks a test run of a replicated log, in which members elect a leader for each term, and commit an entry once a majority has saved it. Its rules are Raft's.

You give it a *trace*, which is what the members did, in order. It rebuilds what each of them held in memory and on disk. Then it reports each *fault*, such as a double vote, an unsupported commit or a lost entry, with the few events that show it.

## How to audit a trace
In your project, run `stet add PATH/TO/THIS/FOLDER you/logaudit`. Put this program in src/main.stet, and start it with `stet run`.

```stet
import you/logaudit { Entry, Event, Membership }

fn main() {
  payment = Entry.command(1, "pay ann")
  trace: List<Event> = [
    :vote("a", term: 1, candidate: "a"),
    :vote("b", term: 1, candidate: "a"),
    :elect("a", term: 1),
    :append("a", index: 1, entry: payment),
    :save("a", through: 1),
    :append("b", index: 1, entry: payment),
    :commit("a", through: 1),  // But b hasn't saved it yet.
  ]

  faults = logaudit.audit(Membership.of(["a", "b", "c"]), trace)
  if faults.first() is some(fault) { Console.print("{fault}") }
}
```
```text
event 7: unsupported commit: a committed index 1, but it was saved by ["a"], which isn't a majority of ["a", "b", "c"] (it was unsaved on ["b"])
  3. a becomes leader of term 1
  4. a appends "pay ann" of term 1 at index 1
  6. b appends "pay ann" of term 1 at index 1
  7. a commits through index 1
```
The audit goes on after a fault, and returns them all, earliest first. demo/main.stet carries this run on until the entry is lost. Before you record a system of your own, read the [advice on recording](#advice-on-recording).

## What is proved, and what is only tested
The proofs hold for every trace, of each call that returns. They say that the auditor follows the rules in the reference below, and not that those are the right rules. If two entries are committed at one index, *the committed entry* means the first.

It's proved that these are always reported:
- Two different entries are committed at one index, whatever else has gone wrong. Each conflicting entry is listed when each member first commits it, and no event lists more than one repeated conflict.
- A member votes for two candidates in one term, a term has two leaders, or a leader lacks a majority's votes.
- An entry is first committed while it isn't on the disks of a majority of the committer's membership, or of both groups if that is joint.
- An event takes a committed entry out of the last log that had it.
- A member removes a committed entry, though it has committed that too since it last started, or knows of the commit's term or a later one.
- A leader of a later term than a commit's lacked the entry when it was elected, or still leads and lacks it when the commit comes.
- A member applies an index again, or a lower one, without restarting.
- A member compacts its log past every snapshot that it has saved since its disk was last wiped.

It's proved that a run within the rules draws no complaint:
- A vote is a fault only after a vote for someone else in that term. Learning a term or saving something is never a fault. Any other event draws a complaint exactly when it breaks a rule in the table of faults, as NOTES.md refines it.
- Truncating uncommitted entries is never a fault. Overwriting them is one only if another member's log contradicts the new entry.
- A wipe is never a fault if each committed entry that it takes is in another member's log.

It's proved that each member's state is rebuilt correctly:
- Each event changes its member's log, term, vote, leadership, and commit and applied indexes as the reference says, and changes no other member.
- Only a member's own `save`, or a snapshot that it has saved, puts entries on its disk. A crash leaves exactly the log, term and vote that were saved.
- A wipe is always accepted, and leaves its member down, with nothing. Until that member saves again, none of its entries counts toward a majority or survives a restart.
- A snapshot always stands for the entries that it was taken of. An entry that came by a snapshot needs a saved one. Until then, neither it nor any entry after it reaches the disk or counts toward a majority.

And these are proved of the calls:
- `audit` returns exactly the faults that an `Auditor` finds in the same events. If it stops at an invalid event, it keeps every fault before that.
- An event is refused only if it can't have happened, and then it changes nothing.
- No fault is ever withdrawn, and they come in the order of their events. A fault's evidence is real events of the trace, in order, and ends with the one that caused it.

The rest is only tested:
- The tests check that the evidence shows the fault, in only a few events, and that the number of faults grows no faster than the trace and the entries that installs bring.
- They check each fault's other details, such as the index, the entry and the election that it names, an unsupported commit's shortfall, which repeated conflict is listed, and how many faults one event has, and of which kinds.
- They check the starting term and membership, the membership after a wipe, the term that an install teaches, the rest of what `member` and `committed` return, the problem that a refusal names, the wording, and JSON.
- They check that a correct Raft draws no complaint, and that fifteen planted bugs do. That Raft is simulated, with lost messages, crashes, membership changes, snapshots and replaced disks. No trace of a real system has been tried.

On arbitrary events, the tests also compare every fault and every member's state with a slow, plain model. It isn't proved that no call panics, since internal indexes are checked at run time.

## Reference
NOTES.md has the finer rules, such as just which events each fault cites.

### Calls
| Call | What it does |
|-|-|
| `audit(initial, trace)` | Returns every `Fault`, in order. Each has `at` (its event's number, from 1), a `violation` to match on, and its `evidence`. |
| `Auditor.new(initial)`, `record(event)`, `faults` | The same, one event at a time, as from inside a simulator. |
| `auditor.member(name)` | A member's term, vote and log, both current and saved, and its membership. |
| `auditor.committed(index)` | The first entry that was committed at an index. |
| `Entry.command(term, text)` | An entry. The text is anything that tells commands apart, such as a hash. |
| `Entry.membership(term, membership)` | A change to `Membership.of(voters)` or `Membership.joint(outgoing, voters)`. It's in force for a member as soon as it's in that member's log. |

### Events
Each event starts with its member's name. Log indexes start at 1, and terms at 0.

| Event | Record it when the member |
|-|-|
| `see_term(member, term)` | learns of a term. A vote, an election or an entry of a later term implies this. A later term ends its leadership. |
| `vote(member, term, candidate)` | sends its vote, or counts its own for itself. |
| `save_vote(member, term, candidate)` | has its term and vote on disk. The candidate may be `none`. |
| `elect(member, term)` | becomes leader. |
| `append(member, index, entry)` | puts an entry in its log, unsaved. A different entry there is replaced, and those after it are removed. |
| `truncate(member, from)` | removes the entries from an index on, unsaved. |
| `save(member, through)` | has its log on disk as far as an index, along with any truncation. |
| `commit(member, through)` | raises its commit index. |
| `apply(member, index)` | gives an entry to its state machine. |
| `snapshot(member, name, through)` | takes a snapshot of its log through an index, under a name that nobody has used. |
| `install(member, name)` | loads anyone's snapshot into its state machine. |
| `save_snapshot(member, name)` | has a snapshot on disk, before or after installing it. |
| `compact(member, through)` | discards its entries through an index, even one past its log. |
| `crash(member)`, `restart(member)` | stops, losing all that is unsaved, and starts again. `restart` alone means both. |
| `wipe(member)` | has its disk replaced by an empty one, whether it's running, down or new. It's then down until it restarts. |

A wiped member remembers nothing. Its logs are empty, its terms and indexes are 0, and its membership is the initial one. It has no vote, leadership, saved snapshot or waiting save. But what it did before still stands, so a vote for someone else in the same term is a double vote. Anyone can still install and save the snapshots that it took.

An event that can't have happened is refused. `record` then fails with `InvalidEvent`, and `audit` stops and fails with `InvalidTrace`, which holds the faults so far. An event is refused if:
- Its member is down, unless it's a crash, a restart or a wipe.
- Its term is negative, or its index is too low.
- It's an append that leaves a gap, or a save or a snapshot past the end of the log.
- It takes a snapshot under a name that was used before, or installs or saves an unknown one.

### JSON
A system in another language can write its events as JSON. Read an array of them with `json.decode_strict<List<Event>>(text)`.

```json
[
  {"vote": ["b", 1, "a"]},
  {"append": ["a", 1, {"term": 1, "content": {"command": "x"}}]},
  {"append": ["a", 2, {"term": 1, "content": {"membership": {"voters": ["c", "d", "e"], "outgoing": ["a", "b", "c"]}}}]},
  {"snapshot": ["a", "s", 2]},
  {"crash": "a"},
  {"wipe": "c"}
]
```
The third event stores a joint membership. For one that isn't joint, leave out `outgoing`.

### Snapshots
A snapshot stands for its entries for good, whatever happens to its taker. **Taking** one is also a commit through its index, which is judged like any other. It saves nothing.

**Installing** one does four things, in order:
1. The member learns the term of the snapshot's last entry.
2. If its log has all of the snapshot's entries, it stays whole. Otherwise it's *cut* at the first index that is missing or differs, and the snapshot *brings* the rest, unsaved, with any memberships. The cut is judged for a lost entry as an overwrite is. An install is never a log mismatch.
3. The member commits through the snapshot's index.
4. That index becomes its applied index. If it has applied a higher one since it started, that one stays, and this is an apply out of order.

**Saving** one lasts until a wipe. At that event, and at any later install of that snapshot, a log that has all of its entries is saved through its index. If that much was saved already, the log on disk stays as it is.

Only a saved snapshot saves brought entries. An ordinary `save` that reaches unsaved ones acts as a save through the index before them. The rest of it *waits*, and takes effect once they're saved, for the entries that haven't been removed since. A crash forgets it.

**Compacting** changes nothing for the other rules. The member still holds what it discards, and `member` still shows it.

### Faults
| Violation | What happened |
|-|-|
| `double_vote` | A member voted for two candidates in one term. |
| `unsupported_election` | A member became leader without the votes of a majority of its membership. |
| `two_leaders` | Two members became leader of one term. |
| `log_mismatch` | A member appended an entry whose index and term another member has, but with other content, or after an entry of another term. |
| `conflicting_commit` | Two different entries were committed at one index. |
| `unsupported_commit` | A member committed past the end of its log. Or it was the first to commit an entry, and it wasn't a leader, or no majority of its membership had saved the entry, or the entry needed a cover and had none. |
| `lost_entry` | A member gave up a committed entry that it had to keep, or a later term's leader lacked one. |
| `unsupported_apply` | A member applied something other than the committed entry. |
| `apply_out_of_order` | A member applied an index no higher than one that it had already applied, without restarting. Or it installed a snapshot of a lower index. |
| `unsafe_compaction` | A member compacted through an index above 0 that none of its saved snapshots reaches. |

A conflict is *repeated* if its member has committed that same entry at that index before, by a commit, a taking or an install, whatever has happened since. An event lists each new conflict that it commits, and only the first repeated one.

An entry of any term but the leader's needs a *cover*, which is a later entry of the leader's own term that a majority has saved. Any of those that the same commit includes will do. If the commit stops short of them, only the first of the unbroken run of the leader's own that ends its log will do, since voters go by a log's last term. The shortfall is named `earlier_term`, even if the entry's term is later.

A member has to keep a committed entry in two cases:
- It should know better, because it has committed the entry too since it last started, or still knows of the commit's term or a later one. Then no truncation, overwrite or install's cut may take the entry.
- It has the last copy. Then a crash or a wipe may not take the entry either. Otherwise a wipe is no fault, even if the member had committed what it held.

A leader of a later term than the commit's needs the entry in its log, saved or not, when it's elected, whether that is before the commit or after it. It also needs it when the commit comes, if it still leads. It's reported at the election or the commit, whichever is second. A commit reports each such member at most once, for its most recent election that fails, at the first index where that one fails.

Being outdated is no fault. An old leader may go on appending, and may commit whatever these rules allow.

## Advice on recording
- **If a crash spares unsaved entries,** record a `save` just before it.
- **If a write finishes after its entries were overwritten,** put its `save` just before the event that overwrote them, since a `save` saves whatever the log holds when it's recorded. A crash then brings back what is really on the disk, though any earlier entries in that write count as saved a little too soon.
- **If your first membership is committed before any election,** pass it as `initial`, and record each member's `append` and `save` of it. Leave out any commit, apply or snapshot of it until a leader has committed an entry of its own term. Otherwise it draws a complaint, since no leader committed it.
- **If a member comes back empty,** record a `wipe` and then a `restart`, under its old name. Don't record it as a `truncate`, which is judged even for a member that has been removed.
- **If a member loads a snapshot as it restarts,** record an `install`, since a restart loads none by itself.
- **You may leave out followers' commits.**

## Limits
- Only the first entry committed at an index is watched. After a conflict, losing the second isn't reported, even if it was the one that had a majority.
- Any member's log counts as a copy of an entry, even if it's unsaved, or that member is down or has left the membership. A snapshot doesn't count, even a saved one, and nor does an entry that is only on a disk.
- A member may skip an index when it applies, and may apply an entry that it has compacted away, without complaint.
- A member's second election in one term, an unsafe membership change and a vote that is given unsaved aren't faults in themselves. Each is reported only when it does harm, by breaking a rule in the table.
- Evidence can't show that something didn't happen. So it's only the auditor's word that a log never had an entry, or that nobody else saved it.

### Time and memory
The auditor keeps the whole trace in memory, with every entry that was ever removed. Two million events from five members take about a second and 470 MB, or nearly twice that memory if most entries are overwritten. Elections, restarts, wipes and an early conflict usually add little. But these cost more:
- Each snapshot takes about 4 KB, and 8 bytes more for each 256 entries.
- Each append is compared with every member that has ever had an event. With 200 names, two million events took 16 seconds.
- Each call of `member` costs as much as that member's whole log.

These runs are slow, because each such event reads a long log. Twice the run takes about four times as long.
- A member keeps switching between snapshots that conflict, where they share a long start or it holds thousands of losing entries.
- A member keeps cutting a long saved log, by a truncation or an install, and getting it back in a crash. This takes a lot of memory too.
- Thousands of separate conflicts are scattered through a log, and a member keeps losing that log beyond the latest snapshot that another has used.
- A member keeps winning elections while it lacks thousands of entries that were committed in that term or a later one.
- A member is wiped again and again, and the only other holder of its long log has had no event since that log was committed. This needs no conflict. With 100,000 entries, 4,000 wipes and installs took 9 seconds, against 0.2 once that holder had committed too.

## Working on the package
| Where | What's there |
|-|-|
| logaudit.stet | The calls are here. The files beside it rebuild the members' state. |
| rules/ | Each file judges one subject, and rules.stet says which apply to which event. |
| claims/ | promises.stet has what is proved of each rule. The laws about several events are in proved.stet, and the lemmas and saved proofs are in proofs/. |
| tests/ | These are the tests, which `stet test` runs. A few modules also have their own beside them, such as log.tests. |
| test/ | These are scripts, which `stet test --scripts` builds and runs too. Each audits a run that's too long for a test, so as to catch a slow audit. They're built from the pieces in test/shared/. |
