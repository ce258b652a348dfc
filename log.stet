// One member's log, both as the member sees it and as its disk holds it.
//
// An index counts from 1, as the protocol's do, and an offset into a list counts from 0.

import ./entry { Entry }
import ./installs { Brought, Installs }
import ./membership { Membership }
import ./shared_list { SharedList }

// One member's copy of an entry. Any snapshot of it shares it, and so does a log that one brings
// it to.
pub data Stored {
  entry: Frozen<Entry>,
  appended_at: Int,        // The number of the append that it goes back to.
  membership_index: Size,  // The latest membership entry up to here, or 0 if there is none.
  term_start: Size,        // The index where this run of entries with one term begins.
}

pub type Copies = SharedList<Stored>

// The first `saved` entries in memory are on the disk. The disk has more than those while a
// truncation is still unsaved.
pub type Log {
  pub readonly memory: Copies = SharedList.new(),
  pub readonly disk: Copies = SharedList.new(),
  pub readonly saved: Size = 0,
  // How far ordinary saves have named, of the entries that are still there. Any that is beyond
  // `saved` is waiting for a snapshot to save the first unsaved entry, which was brought.
  pub readonly waiting: Size = 0,
  pub readonly installs: Installs = Installs.new(),
  pub readonly disk_installs: Installs = Installs.new(),
} where saved <= memory.size and saved <= disk.size and waiting <= memory.size
  claim identical(@memory.items[..@saved], @disk.items[..@saved])
  claim tracks_memberships(@memory.items) and tracks_memberships(@disk.items)
  claim tracks_terms(@memory.items) and tracks_terms(@disk.items)
  claim every offset: Int { offset < @memory.size or not @is_brought(offset) }

pub fn Log.new() -> Log { Log {} }

pub fn Log.get(self, index: Int) -> read Stored? {
  if index < 1 { none } else { @memory.get(index - 1) }
}

pub fn Log.holds(self, index: Int, entry: Entry) -> Bool {
  @get(index) is some(stored) and stored.entry.value == entry
}

// The append that the copy at an index goes back to, and then its install, if it was brought.
pub fn Log.origin(self, index: Int) -> List<Int> { @installs.origin(@memory, index - 1) }

// The origin of an unsaved copy, and the install that holds up its save, if that is waiting.
pub fn Log.unsaved_evidence(self, index: Int) -> List<Int> {
  if index > @waiting { return @origin(index) }
  @origin(index) + [@installs.at(@saved) else panic("only a brought entry holds up a save")]
}

// An entry that was truncated doesn't count, even while it's still on the disk, since the next save
// will remove it.
pub fn Log.has_saved(self, index: Int, entry: Entry) -> Bool {
  claim if result {
    1 <= index <= @disk.size and @disk.items[index - 1].entry.value == entry
  }

  index <= @saved and @holds(index, entry)
}

// The latest membership entry, and its index.
pub fn Log.latest_membership(self) -> (Membership, Int)? {
  claim if result is some((membership, _)) {
    is_latest(@memory.items, membership)
  } else {
    every stored in @memory.items { not is_change(stored) }
  }

  index = (try @memory.last()).membership_index
  stored = try @get(index)
  :membership(membership) =
    stored.entry.content else panic("membership_index leads to a membership")
  (membership, index)
}

pub fn Log.push(edit self, take entry: Entry, appended_at: Int) {
  claim identical(@disk, old @disk) and @saved == old @saved
  claim @memory.size == old @memory.size + 1
    and identical(@memory.items[..@memory.size - 1], old @memory.items)
  claim identical(@memory.items[@memory.size - 1].entry.value, old entry)
  claim @memory.items[@memory.size - 1].appended_at == appended_at
  claim identical(@installs, old @installs) and @waiting == old @waiting

  membership_index = match entry.content {
    :membership(_) => @memory.size + 1
    :command(_) => @memory.last()?.membership_index else 0
  }

  term_start = if @memory.last() is some(last) and last.entry.term == entry.term {
    last.term_start
  } else {
    @memory.size + 1
  }

  @memory.push(Stored { entry: Frozen.of(entry), appended_at, membership_index, term_start })
}

// Adds the rest of a snapshot's entries to a log that has only the start of them.
pub fn Log.bring(edit self, copies: Frozen<Copies>, installed_at: Int) {
  require @memory.size < copies.size
  proved require starts_alike(@memory.items, copies.items, @memory.size)
  proved require tracks_memberships(copies.items) and tracks_terms(copies.items)

  claim identical(@disk, old @disk) and @saved == old @saved and @waiting == old @waiting
  claim identical(@memory.items, old @memory.items + copies.items[old @memory.size..])
  claim every offset: Int {
    @is_brought(offset)
      == ((old self).is_brought(offset) or old @memory.size <= offset < copies.size)
  }

  from = @memory.size
  @memory.splice(copies.value, from, copies.size)
  @installs.push(Brought { copies, from, to: copies.size, at: installed_at })
}

// Keeps at most the first `size` entries. A crash before the next save brings the saved ones back.
pub fn Log.truncate(edit self, size: Size) {
  claim identical(@disk, old @disk) and @saved == min(old @saved, size)
  claim identical(@memory.items, (old @memory.items)[..min(size, old @memory.size)])
  claim @waiting == min(old @waiting, size)
  claim every offset: Int {
    @is_brought(offset) == (offset < size and (old self).is_brought(offset))
  }

  @saved = min(@saved, size)
  @waiting = min(@waiting, size)
  @memory.truncate(size)
  @installs.truncate(size)
}

// An ordinary save, of the first `size` entries. It stops short of any that were brought and are
// unsaved, and the rest of it waits. A report of less than is known to be saved is just late, and
// changes nothing.
pub fn Log.save(edit self, size: Size) {
  require size <= @memory.size

  claim identical(@memory, old @memory) and identical(@installs, old @installs)
  claim if size < old @saved {
    identical(self, old self)
  } else {
    @is_written(old @saved, size) and @waiting == max(old @waiting, size)
  }

  if size < @saved { return }
  @waiting = max(@waiting, size)
  @write(@installs.first_in(@saved, size))
}

// A saved snapshot has the first `size` entries, which is more than were saved. A save that was
// waiting goes on from there.
pub fn Log.save_snapshot(edit self, size: Size) {
  require @saved < size <= @memory.size

  claim identical(@memory, old @memory) and identical(@installs, old @installs)
  claim @is_written(size, @waiting) and @waiting == old @waiting

  @write(@installs.first_in(size, max(size, @waiting)))
}

// Makes the disk hold exactly the first `size` entries.
fn Log.write(edit self, size: Size) {
  require @saved <= size <= @memory.size

  claim identical(self, Log { ..old self, disk: @disk, disk_installs: @disk_installs, saved: size })
  claim identical(@disk.items, @memory.items[..size])

  @disk.splice(@memory, @saved, size)
  @disk_installs.splice(@installs, @saved, size)
  @saved = size
}

pub fn Log.crash(edit self) {
  claim identical(@memory.items, old @disk.items)
    and identical(@disk, old @disk)
    and @saved == @disk.size
  claim @waiting == 0

  @memory.splice(@disk, @saved, @disk.size)
  @installs.splice(@disk_installs, @saved, @disk.size)
  @saved = @disk.size
  @waiting = 0
}

// How many entries two logs start with in common, given that it's at least `known`.
pub fn common_size(one: Copies, other: Copies, known: Size) -> Size {
  proved require starts_alike(one.items, other.items, known)

  claim is_common_size(one.items, other.items, result)

  var size = known
  while size < min(one.size, other.size)
      and one.at(size).entry.value == other.at(size).entry.value {
    size += 1
  }

  size
}

pub spec fn starts_alike(one: [Stored], other: [Stored], size: Int) -> Bool {
  0 <= size <= min(one.size, other.size)
    and every i in 0..size { one[i].entry.value == other[i].entry.value }
}

// The logs start with this many entries in common, and no more.
pub spec fn is_common_size(one: [Stored], other: [Stored], size: Int) -> Bool {
  starts_alike(one, other, size)
    and (size == min(one.size, other.size) or one[size].entry.value != other[size].entry.value)
}

// The first offset where two logs differ, or where one of them ends.
pub spec fn first_difference(one: [Stored], other: [Stored]) -> Int {
  claim is_common_size(one, other, result)

  size = min(one.size, other.size)
  range_list(0, size).find_where(i => one[i].entry.value != other[i].entry.value) else size
}

// Each copy follows the same entries as it did when it was appended. `past` has the log of each
// event's member, as that event left it.
pub spec fn goes_back(log: [Stored], past: [List<Stored>]) -> Bool {
  opaque

  every i in 0..log.size {
    1 <= log[i].appended_at <= past.size
      and past[log[i].appended_at - 1].size == i + 1
      and starts_alike(log, past[log[i].appended_at - 1], i + 1)
  }
}

pub spec fn Log.is_brought(self, offset: Int) -> Bool { @installs.covers(offset) }

// The entry at this index was brought, and is still unsaved.
pub spec fn Log.needs_snapshot(self, index: Int) -> Bool {
  @saved < index and @is_brought(index - 1)
}

// The disk has exactly the first `from` entries, and then those as far as the index `through`, but
// it stops short of the first of those that was brought.
pub spec fn Log.is_written(self, from: Int, through: Int) -> Bool {
  from <= @saved <= max(from, through)
    and identical(@disk.items, @memory.items[..@saved])
    and (every offset in from..@saved { not @is_brought(offset) })
    and (@saved >= through or @is_brought(@saved))
}

// The first `size` entries are the other log's, and no others count as saved.
pub spec fn Log.starts_as(self, other: Log, size: Int) -> Bool {
  0 <= size <= min(@memory.size, other.memory.size)
    and identical(@memory.items[..size], other.memory.items[..size])
    and @saved == min(other.saved, size)
}

pub spec fn is_change(stored: Stored) -> Bool { stored.entry.content is :membership(_) }

// The log has an entry with this membership, and no other change after it.
pub spec fn is_latest(log: [Stored], membership: Membership) -> Bool {
  any i in 0..log.size {
    log[i].entry.content is :membership(found)
      and identical(found, membership)
      and every later in i + 1..log.size { not is_change(log[later]) }
  }
}

pub spec fn tracks_memberships(log: [Stored]) -> Bool {
  every i in 0..log.size {
    index = log[i].membership_index
    index <= i + 1
      and (index == 0 or is_change(log[index - 1]))
      and every later in index..=i { not is_change(log[later]) }
  }
}

// The entries of the log from this index to its end have this term, and the one before doesn't.
pub spec fn ends_in_term(log: [Stored], from: Int, term: Int) -> Bool {
  1 <= from <= log.size
    and (from == 1 or log[from - 2].entry.term != term)
    and every i in from - 1..log.size { log[i].entry.term == term }
}

pub spec fn tracks_terms(log: [Stored]) -> Bool {
  every i in 0..log.size {
    start = log[i].term_start
    1 <= start <= i + 1
      and (start == 1 or log[start - 2].entry.term != log[i].entry.term)
      and every same in start - 1..i { log[same].entry.term == log[i].entry.term }
  }
}
