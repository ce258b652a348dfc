// One member's state, rebuilt from its events. Nothing here judges whether they were right.

import ./entry { Commit, Entry }
import ./event { Event }
import ./log { Log, Stored, goes_back, is_common_size, starts_alike }
import ./losers { Losers }
import ./removals { Removals }
import ./shortcuts { Shortcuts }
import ./snapshots { Overlap, Place, Snapshots }
import ./wins { Leadership, Wins }

// A member's current term, and whom it has voted for in that term.
pub data TermState { term: Int = 0, vote: Text? = none }

pub data Applied { index: Int, at: Int }

// An event that took or installed the snapshot of this name.
pub data Used { name: Text, at: Int }

// The audit's record of what a member has done. Neither a crash nor a wipe erases any of it.
pub data Trail {
  losers: Losers = Losers.new(),
  removals: Removals = Removals.new(),
  wins: Wins = Wins.new(),
  latest_snapshot: Used? = none,
  // The numbers of the latest crash, the latest wipe, and the latest event that ended a leadership.
  crashed_at: Int? = none,
  wiped_at: Int? = none,
  deposed_at: Int? = none,
}

// A new field goes here only if the member itself would know it. One that outlives a wipe belongs
// in Trail, and one that's only for speed in Shortcuts.
pub type Replica {
  // What the member has in memory. `crash` resets each of these.
  pub readonly is_up: Bool = true,
  pub readonly current: TermState = TermState {},
  pub readonly leadership: Leadership? = none,
  pub readonly commit_index: Size = 0,
  pub readonly applied: Applied? = none,  // The highest index since the latest crash.

  // Its log, which has a part in memory and a part on the disk.
  pub readonly log: Log = Log.new(),

  // What else it has on its disk. Only a wipe resets these.
  pub readonly saved: TermState = TermState {},
  pub readonly saved_snapshots: Set<Text> = Set(),
  pub readonly snapshot_reach: Size = 0,  // The highest index among those.

  // What the audit knows about it.
  pub readonly trail: Trail = Trail {},
  pub readonly shortcuts: Shortcuts = Shortcuts.new(),
} where commit_index <= log.memory.size and shortcuts.place.size <= log.memory.size

pub fn Replica.new() -> Replica { Replica {} }

// The latest term that the member can tell has begun, even if it never saved that term.
pub fn Replica.known_term(self) -> Int { max(@current.term, @log.memory.last()?.entry.term else 0) }

// The term that a commit by this member belongs to.
pub fn Replica.commit_term(self) -> Int { @leadership?.term else @known_term() }

// The events that stored the membership in force, unless that is still the initial one.
pub fn Replica.membership_evidence(self) -> List<Int> {
  if @log.latest_membership() is some((_, index)) { @log.origin(index) } else { [] }
}

// The origin of the member's entry at an index, which it has. A copy that has been removed since
// must have come back from the disk, so then the latest crash is cited too.
pub fn Replica.entry_evidence(self, index: Int) -> List<Int> {
  origin = @log.origin(index)
  if @trail.removals.latest_at(index) is some(removal) and origin.all(number => number < removal) {
    origin + [@trail.crashed_at else panic("only a crash brings a copy back")]
  } else {
    origin
  }
}

// The latest election of a member that doesn't lead, and the event that ended that leadership,
// unless it has never led.
pub fn Replica.deposal_evidence(self) -> List<Int> {
  if @trail.deposed_at is some(ending) { [@trail.wins.latest_election(), ending] } else { [] }
}

// Follows an event of this member's, which `refusal` has accepted. `committed` is the first commit
// at each index, and `overlap` is of the snapshot that the event installs or saves.
pub fn Replica.advance(
  edit self,
  event: Event,
  number: Int,
  committed: [Commit],
  overlap: Overlap?,
) {
  proved require if overlap is some(found) {
    is_common_size(@log.memory.items, found.snapshot.copies.items, found.size)
      and found.snapshot.agrees_with(committed)
  }

  proved require @agrees_with(committed)

  claim @agrees_with(committed) by { cases event }
  claim @updates_committed(old self, event)
  claim @updates_disk(old self, event, overlap) and @updates_memory(old self, event, overlap)
  claim @updates_term(old self, event, overlap) and @updates_progress(old self, event, overlap)
  claim @leaves_brought_unsaved(old self, event) and identical(@trail.losers, old @trail.losers)
  claim @numbers_append(old self, event, number)
  claim @updates_snapshots(old self, event, overlap) and @updates_place(old self, overlap)
  claim if (old self).tracks_wins(committed.size) {
    @tracks_wins(committed.size) and @updates_wins(old self, event, committed.size)
  }

  was_leader = @leadership is not none
  match event {
    :see_term(_, term) => @see_term(term)
    :vote(_, term, candidate) => @vote(term, candidate)
    :save_vote(_, term, candidate) => {
      @see_term(term)
      if candidate is some(chosen) { @vote(term, chosen) }
      @saved = TermState { term, vote: candidate }
    }
    :elect(_, term) => @elect(Leadership { term, elected_at: number }, committed.size)
    :append(_, index, entry) => @append(index, entry, number)
    :truncate(_, from) => if from <= @log.memory.size { @truncate(from - 1, number) }
    :save(_, through) => @save(through)
    :commit(_, through) => @commit(min(through, @log.memory.size))
    :apply(_, index) => @apply(index, number)
    :crash(_) => @crash(number)
    :restart(_) => {
      @crash(number)
      @is_up = true
    }
    :snapshot(_, name, through) => {
      @commit(through)
      @trail.latest_snapshot = Used { name, at: number }
    }
    :install(_, name) =>
      @install(name, overlap else panic("the snapshot is known"), number, proof_only(committed))
    :save_snapshot(_, name) => @save_snapshot(name, overlap else panic("the snapshot is known"))
    :compact(_, _) => {}
    :wipe(_) => @wipe(number)
  }

  if was_leader and @leadership is none { @trail.deposed_at = number }
}

// Compares the log with the committed entries, from where that last stopped, and notes any
// conflicts that the member has just committed.
pub fn Replica.compare_with(edit self, committed: [Commit], past: ProofOnly<List<List<Stored>>>) {
  proved require @agrees_with(committed) and @commit_index <= committed.size
  proved require @trail.losers.tracks(past, committed) and goes_back(@log.memory.items, past)

  claim identical(self, Replica { ..old self, shortcuts: @shortcuts, trail: @trail })
  claim identical(@trail, Trail { ..old @trail, losers: @trail.losers })
  claim @shortcuts.has_only_compared(old @shortcuts)
  claim @agrees_with(committed) and @tracks_losers(past, committed)
  claim @trail.losers.gains_conflicts(
    old @trail.losers,
    @log.memory.items,
    @commit_index,
    committed,
  )

  @shortcuts.compare(@log.memory, committed)
  if not @shortcuts.agreement.has_conflict() { return }
  @trail.losers.add(@log.memory, @shortcuts.agreement, @commit_index)
  proof @trail.losers.adds_all(
    old @trail.losers,
    @log.memory.items,
    @shortcuts.agreement,
    @commit_index,
    past,
    committed,
  )
}

// Adds a snapshot of the start of the log, which the member has just committed.
pub fn Replica.add_snapshot(
  edit self,
  edit snapshots: Snapshots,
  name: Str,
  through: Size,
  at: Int,
) {
  proved require snapshots.is_at(@shortcuts.place, @log.memory.items)

  claim identical(self, Replica { ..old self, shortcuts: @shortcuts })
  claim @shortcuts.has_only_moved(old @shortcuts)
  claim snapshots.extends(old snapshots) and snapshots.is_at(@shortcuts.place, @log.memory.items)
  claim every other: Text {
    other == name or identical(snapshots.get(other), (old snapshots).get(other))
  }

  claim snapshots.get(name) is some(added)
    and 1 <= through <= @log.memory.size
    and identical(added.copies.items, @log.memory.items[..through])
    and identical(
      added.agreement.agrees,
      @shortcuts.agreement.agrees[..min(through, @shortcuts.agreement.size)],
    )

  copies = Frozen.of(@log.memory.prefix(through))
  place = snapshots.add(name, copies, @shortcuts.place, @shortcuts.agreement.prefix(through), at)
  @shortcuts.reach(place)
}

fn Replica.see_term(edit self, term: Int) {
  if term <= @current.term { return }
  @current = TermState { term }
  @leadership = none
}

fn Replica.vote(edit self, term: Int, candidate: Str) {
  @see_term(term)
  if term == @current.term { @current.vote = candidate }
}

fn Replica.elect(edit self, leadership: Leadership, committed_size: Size) {
  @see_term(leadership.term)
  @leadership = leadership

  // Only the first commit at an index looks back at a win, so committed indexes needn't be kept.
  @trail.wins.add(leadership, @log.memory, max(@shortcuts.unchanged, committed_size))
  @shortcuts.win(@log.memory.size)
}

fn Replica.append(edit self, index: Int, entry: Entry, number: Int) {
  @see_term(entry.term)

  // A message that's delivered twice leaves the log alone, and the entries after this one too.
  if @log.holds(index, entry) { return }
  @truncate(index - 1, number)
  @log.push(entry, number)
}

fn Replica.truncate(edit self, size: Size, number: Int) {
  @commit_index = min(@commit_index, size)
  @shortcuts.truncate(size, @log.saved)
  @trail.removals.add(@log, size, number)
  @log.truncate(size)
}

fn Replica.save(edit self, size: Size) {
  if size < @log.saved { return }
  @shortcuts.write(@log.saved)
  @log.save(size)
}

// The log starts with the `size` entries of a snapshot that the member has saved.
fn Replica.save_as_snapshot(edit self, size: Size) {
  if size <= @log.saved { return }
  @shortcuts.write(@log.saved)
  @log.save_snapshot(size)
}

fn Replica.save_snapshot(edit self, name: Str, overlap: Overlap) {
  @saved_snapshots.add(name)
  @snapshot_reach = max(@snapshot_reach, overlap.snapshot.size())
  @shortcuts.reach(Place { line: overlap.snapshot.line, size: overlap.size })
  if overlap.is_whole() { @save_as_snapshot(overlap.size) }
}

fn Replica.commit(edit self, size: Size) { @commit_index = max(@commit_index, size) }

fn Replica.apply(edit self, index: Int, number: Int) {
  if index >= (@applied?.index else 0) { @applied = Applied { index, at: number } }
}

fn Replica.install(
  edit self,
  name: Str,
  overlap: Overlap,
  number: Int,
  committed: ProofOnly<List<Commit>>,
) {
  proved require @agrees_with(committed) and overlap.snapshot.agrees_with(committed)
  proved require is_common_size(@log.memory.items, overlap.snapshot.copies.items, overlap.size)

  claim @agrees_with(committed)

  size = overlap.snapshot.size()
  @see_term(overlap.snapshot.term())
  if not overlap.is_whole() {
    @truncate(overlap.size, number)
    @log.bring(overlap.snapshot.copies, number)
  }

  // The log now starts with the snapshot's entries, so what is known of those is true of it.
  prove starts_alike(@log.memory.items, overlap.snapshot.copies.items, size)
  prove overlap.snapshot.agreement.describes(@log.memory.items, committed)
  @shortcuts.reach(overlap.snapshot.place())
  @shortcuts.adopt(overlap.snapshot.agreement)

  if @saved_snapshots.has(name) { @save_as_snapshot(size) }
  @commit(size)
  @apply(size, number)
  @trail.latest_snapshot = Used { name, at: number }
}

fn Replica.crash(edit self, number: Int) {
  if not @is_up { return }
  @is_up = false
  @current = @saved
  @leadership = none
  @commit_index = 0
  @applied = none

  @shortcuts.crash(@log.saved)
  @trail.crashed_at = number
  @trail.removals.add(@log, @log.saved, number)
  @log.crash()
}

// The member is as a new one, but down. Only its trail stays.
fn Replica.wipe(edit self, number: Int) {
  @trail.removals.add(@log, 0, number)
  @trail.wiped_at = number
  self = Replica { is_up: false, trail: replace(edit @trail, Trail {}) }
}

pub spec fn Replica.agrees_with(self, committed: [Commit]) -> Bool {
  @shortcuts.agrees_with(@log, committed)
}

// The member's losers include each conflict that it has committed, and their copies can be trusted.
pub spec fn Replica.tracks_losers(self, past: [List<Stored>], committed: [Commit]) -> Bool {
  @trail.losers.tracks(past, committed)
    and @trail.losers.covers(@log.memory.items, @commit_index, committed)
}

pub spec fn Replica.goes_back(self, past: [List<Stored>]) -> Bool {
  goes_back(@log.memory.items, past) and goes_back(@log.disk.items, past)
}

// A new copy has the number of its append.
pub spec fn Replica.numbers_append(self, before: Replica, event: Event, number: Int) -> Bool {
  if event is :append(_, index, entry) and not before.log.holds(index, entry) {
    @log.memory.items.last()?.appended_at == number
  } else {
    true
  }
}

// A later event, and the commits that it adds, make none of that untrue.
pub proof fn Replica.outlasts(
  self,
  past: [List<Stored>],
  committed: [Commit],
  next: List<Stored>,
  later: [Commit],
) {
  require committed.size <= later.size and identical(later[..committed.size], committed)
  require @goes_back(past) and @tracks_losers(past, committed) and @agrees_with(committed)

  claim @goes_back(past + [next]) and @tracks_losers(past + [next], later) and @agrees_with(later)
}

// No event puts a copy after other entries than it was appended after.
pub proof fn Replica.still_goes_back(
  self,
  before: Replica,
  event: Event,
  overlap: Overlap?,
  past: [List<Stored>],
) {
  require before.goes_back(past), @numbers_append(before, event, past.size + 1)
  require @updates_memory(before, event, overlap), @updates_disk(before, event, overlap)
  require if overlap is some(found) {
    goes_back(found.snapshot.copies.items, past)
      and is_common_size(before.log.memory.items, found.snapshot.copies.items, found.size)
  }

  claim @goes_back(past + [@log.memory.items])

  prove goes_back(@log.memory.items, past + [@log.memory.items]) by { cases event }
}

// The reach is the highest index among the member's saved snapshots.
pub spec fn Replica.knows_reach(self, snapshots: Snapshots) -> Bool {
  (every name in @saved_snapshots {
    snapshots.get(name) is some(snapshot) and snapshot.size() <= @snapshot_reach
  })
    and (@snapshot_reach == 0
      or any name in @saved_snapshots { snapshots.get(name)?.size() == @snapshot_reach })
}

pub proof fn Replica.still_knows_reach(self, before: Snapshots, after: Snapshots) {
  require @knows_reach(before)
  require every name: Text {
    before.get(name) is none or identical(after.get(name), before.get(name))
  }

  claim @knows_reach(after)
}

// Each `updates_` function below says how an event changes one part of a member. It's true if self
// is what the event should make of `before`.

// A place is empty, or what is left of the last one, or was found by a snapshot.
pub spec fn Replica.updates_place(self, before: Replica, overlap: Overlap?) -> Bool {
  @shortcuts.place.size == 0
    or (@shortcuts.place.line == before.shortcuts.place.line
      and @shortcuts.place.size <= before.shortcuts.place.size
      and starts_alike(@log.memory.items, before.log.memory.items, @shortcuts.place.size))
    or (overlap is some(found)
      and @shortcuts.place.line == found.snapshot.line
      and starts_alike(@log.memory.items, found.snapshot.copies.items, @shortcuts.place.size))
}

pub proof fn Replica.stays_at_place(
  self,
  before: Replica,
  overlap: Overlap?,
  snapshots: Snapshots,
) {
  require @updates_place(before, overlap),
    snapshots.is_at(before.shortcuts.place, before.log.memory.items)
  require if overlap is some(found) {
    snapshots.is_at(found.snapshot.place(), found.snapshot.copies.items)
  }

  claim snapshots.is_at(@shortcuts.place, @log.memory.items)
}

// Only a `save_snapshot` adds to the member's saved snapshots, and only a wipe takes any away.
pub spec fn Replica.updates_snapshots(
  self,
  before: Replica,
  event: Event,
  overlap: Overlap?,
) -> Bool {
  if event is :save_snapshot(_, saved) {
    overlap is some(found)
      and @snapshot_reach == max(before.snapshot_reach, found.snapshot.size())
      and every name: Text {
        @saved_snapshots.has(name) == (name == saved or before.saved_snapshots.has(name))
      }
  } else if event is :wipe(_) {
    @saved_snapshots.is_empty() and @snapshot_reach == 0
  } else {
    identical(@saved_snapshots, before.saved_snapshots) and @snapshot_reach == before.snapshot_reach
  }
}

pub spec fn Replica.tracks_wins(self, committed_size: Size) -> Bool {
  @trail.wins.tracks(@log.memory.items, @shortcuts.unchanged, committed_size)
}

// An election notes each uncommitted entry that its winner lacks and no other, and no event erases
// that.
pub spec fn Replica.updates_wins(
  self,
  before: Replica,
  event: Event,
  committed_size: Size,
) -> Bool {
  if event is :elect(_, term) {
    @trail.wins.remembers(before.trail.wins)
      and @trail.wins.knows_of(term, before.log.memory.items, committed_size)
      and @trail.wins.adds_only(before.trail.wins, term, before.log.memory.items, committed_size)
  } else {
    identical(@trail.wins, before.trail.wins)
  }
}

// Short of an install, only a commit or a taking raises the commit index, and the entries up to it
// stay as they were.
pub spec fn Replica.updates_committed(self, before: Replica, event: Event) -> Bool {
  if event is (:commit(_, through) | :snapshot(_, _, through)) {
    identical(@log, before.log)
      and @commit_index == max(before.commit_index, min(through, @log.memory.size))
  } else {
    event is :install(_, _)
      or (@commit_index <= before.commit_index and every i in 0..@commit_index {
        identical(@log.memory.items[i], before.log.memory.items[i])
      })
  }
}

// How many entries an event leaves in place, unless it's a crash.
pub spec fn Replica.kept_by(self, event: Event, overlap: Overlap?) -> Int {
  match event {
    :append(_, index, entry) if not @log.holds(index, entry) => min(index - 1, @log.memory.size)
    :truncate(_, from) => min(from - 1, @log.memory.size)
    :install(_, _) if overlap is some(found) and not found.is_whole() => found.size
    :wipe(_) => 0
    else => @log.memory.size
  }
}

// The index of the snapshot that an event saves the log by, or else 0.
pub spec fn Replica.saved_by(self, event: Event, overlap: Overlap?) -> Int {
  found = overlap else return 0
  match event {
    :save_snapshot(_, _) if found.is_whole() => found.snapshot.size()
    :install(_, name) if @saved_snapshots.has(name) => found.snapshot.size()
    else => 0
  }
}

// Only a save or a saved snapshot writes the disk, which then holds no more than was saved. Either
// stops short of any brought entry that the snapshot doesn't have, and the rest of a save waits
// until it's removed. A crash leaves the disk's entries and no others, and a wipe leaves none.
pub spec fn Replica.updates_disk(self, before: Replica, event: Event, overlap: Overlap?) -> Bool {
  if event is :wipe(_) { return @log.disk.size == 0 and @log.waiting == 0 }
  if event is (:crash(_) | :restart(_)) {
    return identical(@log.disk, before.log.disk)
      and (not before.is_up
        or (identical(@log.memory.items, before.log.disk.items) and @log.waiting == 0))
  }

  saved = min(before.log.saved, before.kept_by(event, overlap))
  waiting = min(before.log.waiting, before.kept_by(event, overlap))
  if event is :save(_, through) and through >= saved {
    @log.is_written(saved, through) and @log.waiting == max(waiting, through)
  } else if before.saved_by(event, overlap) > saved {
    @log.is_written(before.saved_by(event, overlap), waiting) and @log.waiting == waiting
  } else {
    identical(@log.disk, before.log.disk) and @log.saved == saved and @log.waiting == waiting
  }
}

// A brought entry stays unsaved, and any write to the disk stops short of it.
pub spec fn Replica.leaves_brought_unsaved(self, before: Replica, event: Event) -> Bool {
  every index: Int {
    if before.log.needs_snapshot(index) and event.is_ordinary_at(index) {
      @log.needs_snapshot(index)
        and (@log.disk.size < index or identical(@log.disk, before.log.disk))
    }
  }
}

// An event changes the log in memory just as it says, and only an install brings entries.
pub spec fn Replica.updates_memory(self, before: Replica, event: Event, overlap: Overlap?) -> Bool {
  kept = before.kept_by(event, overlap)
  marks_brought = event is (:crash(_) | :restart(_)) or every offset in 0..@log.memory.size {
    @log.is_brought(offset)
      == if offset < kept { before.log.is_brought(offset) } else { event is :install(_, _) }
  }

  marks_brought and match event {
    :append(_, index, entry) if not before.log.holds(index, entry) => @log.memory.size
        == min(index, before.log.memory.size + 1)
      and @log.starts_as(before.log, @log.memory.size - 1)
      and @log.memory.items.last() is some(last)
      and identical(last.entry.value, entry)
    :truncate(_, from) => @log.memory.size == min(from - 1, before.log.memory.size)
      and @log.starts_as(before.log, @log.memory.size)
    :save(_, _) | :save_snapshot(_, _) => identical(@log.memory, before.log.memory)
    :install(_, _) => overlap is some(found)
      and if found.is_whole() {
        identical(@log.memory, before.log.memory)
      } else {
        identical(
          @log.memory.items,
          before.log.memory.items[..found.size] + found.snapshot.copies.items[found.size..],
        )
      }
    :crash(_) | :restart(_) if before.is_up => @log.saved == @log.memory.size
    :wipe(_) => @log.memory.size == 0
    else => identical(@log, before.log)
  }
}

// A crash goes back to the saved term and vote, and a wipe to term 0. Otherwise the term only
// rises, which ends a vote and a leadership, and a vote in an old term changes neither.
pub spec fn Replica.updates_term(self, before: Replica, event: Event, overlap: Overlap?) -> Bool {
  if event is :wipe(_) {
    blank = TermState { term: 0, vote: none }
    return not @is_up and @current == blank and @saved == blank and @leadership is none
  }

  saved = if event is :save_vote(_, term, vote) { TermState { term, vote } } else { before.saved }
  if @saved != saved { return false }
  if event is (:crash(_) | :restart(_)) {
    return @is_up == (event is :restart(_))
      and if before.is_up {
        @current == saved and @leadership is none and @commit_index == 0 and @applied is none
      } else {
        @current == before.current and @leadership == before.leadership
      }
  }

  heard = if event is :install(_, _) and overlap is some(found) {
    some(found.snapshot.term())
  } else {
    event.named_term()
  }

  latest = max(before.current.term, heard else before.current.term)
  is_later = latest > before.current.term
  chosen = match event {
    :vote(_, term, candidate) | :save_vote(_, term, some(candidate)) if term == latest =>
      some(candidate)
    else => if is_later { none } else { before.current.vote }
  }

  leads = match event {
    :elect(_, term) => some(term)
    else => if is_later { none } else { before.leadership?.term }
  }

  @is_up == before.is_up
    and @current.term == latest
    and @current.vote == chosen
    and @leadership?.term == leads
}

// Short of a crash or a wipe, the commit index falls only as far as the log is cut, and the applied
// index only rises, by an apply or an install.
pub spec fn Replica.updates_progress(
  self,
  before: Replica,
  event: Event,
  overlap: Overlap?,
) -> Bool {
  if event is :wipe(_) { return @commit_index == 0 and @applied is none }
  if event is (:crash(_) | :restart(_)) and before.is_up { return true }
  commit_index = match event {
    :commit(_, through) | :snapshot(_, _, through) =>
      max(before.commit_index, min(through, before.log.memory.size))
    :append(_, index, entry) if not before.log.holds(index, entry) =>
      min(before.commit_index, index - 1)
    :truncate(_, from) => min(before.commit_index, from - 1)
    :install(_, _) if overlap is some(found) =>
      max(min(before.commit_index, before.kept_by(event, overlap)), found.snapshot.size())
    else => before.commit_index
  }

  applied_index = match event {
    :apply(_, index) if index >= (before.applied?.index else 0) => some(index)
    :install(_, _) if overlap is some(found) =>
      some(max(found.snapshot.size(), before.applied?.index else 0))
    else => before.applied?.index
  }

  @commit_index == commit_index and @applied?.index == applied_index
}
