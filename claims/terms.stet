// The terms that the claims on an Auditor are written in, here and in proved.stet.

part of logaudit

// The Auditor that has recorded every event of a trace, or none if it refused one.
pub spec fn replay(initial: Membership, trace: [Event]) -> Auditor? {
  claim if result is some(auditor) { identical(auditor.history, trace) }

  last = trace.last() else return Auditor.new(initial)
  (try replay(initial, trace[..trace.size - 1])).after(last)
}

fn Auditor.after(self, event: Event) -> Auditor? {
  var next = copy self
  next.record(event) catch _ { return none }
  next
}

pub spec fn Auditor.refusal(self, event: Event) -> Problem? { refusals.refusal(@cluster, event) }

pub spec fn Auditor.is_up(self, member: Str) -> Bool { @cluster.replica(member).is_up }

pub spec fn Auditor.can_happen(self, event: Event) -> Bool {
  size = @cluster.replica(event.member()).log.memory.size
  is_in_range = match event {
    :append(_, index, _) => 1 <= index <= size + 1
    :truncate(_, index) | :apply(_, index) => index >= 1
    :save(_, through) => 0 <= through <= size
    :commit(_, through) | :compact(_, through) => through >= 0
    :install(_, name) | :save_snapshot(_, name) => @cluster.snapshots.get(name) is not none
    :snapshot(_, name, through) => 1 <= through <= size and @cluster.snapshots.get(name) is none
    else => true
  }

  event is (:crash(_) | :restart(_) | :wipe(_))
    or (@is_up(event.member()) and is_in_range and (event.named_term() else 0) >= 0)
}

// The entry at an index of a member's log, saved or not.
pub spec fn Auditor.entry(self, member: Str, index: Int) -> Entry? {
  log = @cluster.replica(member).log.memory.items
  if 1 <= index <= log.size { log[index - 1].entry.value } else { none }
}

// The entry that a snapshot has at an index.
pub spec fn Auditor.snapshot_entry(self, name: Str, index: Int) -> Entry? {
  log = (try @cluster.snapshots.get(name)).copies.items
  if 1 <= index <= log.size { log[index - 1].entry.value } else { none }
}

// The member has a saved snapshot that reaches this index.
pub spec fn Auditor.has_saved_through(self, member: Text, index: Int) -> Bool {
  any name: Text {
    @has_saved(member, name) and @snapshot_entry(name, index) is not none
  }
}

// The member's entry at this index, whatever it is, can count toward a majority.
pub spec fn Auditor.counts(self, member: Str, index: Int) -> Bool {
  @entry(member, index) is some(entry) and @cluster.counts(member, index, entry)
}

pub spec fn Auditor.needs_snapshot(self, member: Str, index: Int) -> Bool {
  @cluster.replica(member).log.needs_snapshot(index)
}

// The member has saved this snapshot, and hasn't been wiped since.
pub spec fn Auditor.has_saved(self, member: Text, name: Text) -> Bool {
  is_saved_in(@history, member, name)
}

spec fn is_saved_in(history: [Event], member: Text, name: Text) -> Bool {
  any i in 0..history.size {
    history[i] == :save_snapshot(member, name)
      and every later in i + 1..history.size { history[later] != :wipe(member) }
  }
}

// The member's disk has nothing from this index on, unless it's just as it was earlier.
pub spec fn Auditor.wrote_only_before(self, earlier: Auditor, member: Str, index: Int) -> Bool {
  disk = @cluster.replica(member).log.disk
  disk.size < index or identical(disk, earlier.cluster.replica(member).log.disk)
}

// The member has no entry, term, vote or snapshot on its disk.
pub spec fn Auditor.has_empty_disk(self, member: Text) -> Bool {
  replica = @cluster.replica(member)
  replica.log.disk.size == 0
    and replica.saved == TermState { term: 0, vote: none }
    and every name: Text { not replica.saved_snapshots.has(name) }
}

pub spec fn Auditor.applied_index(self, member: Str) -> Int {
  @cluster.replica(member).applied?.index else 0
}

pub spec fn Auditor.committed_size(self) -> Int { @cluster.committed.size }

// Some member's log has the entry that was committed at this index.
pub spec fn Auditor.has_any_copy(self, index: Int) -> Bool {
  any name: Text { @cluster.has_copy(name, index) }
}

// The term that a commit by this member would belong to.
pub spec fn Auditor.commit_term(self, member: Str) -> Int {
  replica = @cluster.replica(member)
  if replica.leadership is some(leadership) { return leadership.term }
  max(replica.current.term, @entry(member, replica.log.memory.size)?.term else 0)
}

// The member has won a later term than `term` without this entry.
pub spec fn Auditor.won_without(self, member: Str, index: Int, entry: Entry, term: Int) -> Bool {
  @cluster.replica(member).trail.wins.lacked(index, entry, term)
}

pub spec fn Auditor.lacks_committed(self, member: Str, term: Int) -> Bool {
  leaders.lacks_committed(@cluster, member, term)
}

// The leader won a later term without an entry that this commit would be the first to cover.
internal spec fn Auditor.was_lacking(self, leader: Str, member: Str, through: Int) -> Bool {
  leaders.was_lacking(@cluster, leader, member, through)
}

// This entry was the first committed at its index, in this term.
pub spec fn Auditor.committed_in(self, index: Int, entry: Entry, term: Int) -> Bool {
  1 <= index <= @cluster.committed.size
    and @cluster.committed[index - 1].entry.value == entry
    and @cluster.committed[index - 1].term == term
}

// The entry is the first that was committed at its index, or else a conflict is reported there.
pub spec fn Auditor.accounts_for(self, index: Int, entry: Entry) -> Bool {
  1 <= index <= @cluster.committed.size
    and (@cluster.committed[index - 1].entry.value == entry or has_conflict(@faults, index))
}

// The entry at an index that is within the member's commit index, if another was committed first.
pub spec fn Auditor.loser(self, member: Str, index: Int) -> Entry? {
  entry = try @entry(member, index)
  is_committed = index <= @cluster.replica(member).commit_index
  if is_committed and @cluster.committed.get(index - 1)?.entry.value != entry {
    entry
  } else {
    none
  }
}

// This entry has been the member's `loser` at this index, after some event.
pub spec fn Auditor.had_loser(self, member: Str, index: Int, entry: Entry) -> Bool {
  index >= 1 and @cluster.replica(member).trail.losers.has(index - 1, entry)
}

pub spec fn has_conflict(faults: [Fault], index: Int) -> Bool {
  any fault in faults {
    fault.violation is :conflicting_commit(at, _, _) and at == index
  }
}

// One of the faults is an entry that is missing from this leader.
pub spec fn has_blame(faults: [Fault], leader: Str) -> Bool {
  any fault in faults { leaders.blames_leader(fault.violation, leader) }
}

// One of the faults is an entry that this member removed, or lost in a crash.
pub spec fn has_loss(faults: [Fault], member: Str) -> Bool {
  any fault in faults { losses.blames_holder(fault.violation, member) }
}
