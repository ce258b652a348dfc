// The elections that one member has won, and what its log held at each.
//
// A run may have thousands of elections over one long log. So an election stores only what has
// changed since the one before, and a search passes over many of them at a time.

import ./entry { Entry }
import ./log { Copies, Stored }

pub data Leadership { term: Int, elected_at: Int }

data Win {
  leadership: Leadership,
  log_size: Size,
  higher: Size,  // The number of the latest earlier win with a higher term, or 0 if there is none.
}

// What the log held at one offset, from the win with this number until the next version's.
data Version { since: Size, entry: Frozen<Entry>? } where since >= 1

type Versions { by_offset: Map<Int, List<Version>> = Map() }

// Wins are numbered from 1, in the order that they happened, which needn't be that of their terms.
pub type Wins { all: List<Win> = [], versions: Versions = Versions {} }
  claim every i, win in @all {
    win.higher <= i and every j in win.higher..i { @all[j].leadership.term <= win.leadership.term }
  }
  claim every offset: Int, number: Size {
    number <= @all.size or identical(@versions.at(offset, number), @versions.at(offset, @all.size))
  }

const absent: Version = Version { since: 1, entry: none }

pub fn Wins.new() -> Wins { Wins {} }

// The entries before the offset `from` aren't read. Each has to be the same as at the last win, or
// else never be asked about again.
pub fn Wins.add(edit self, leadership: Leadership, log: Copies, from: Size) {
  claim @remembers(old self)
  claim every floor: Size, unchanged: Size {
    if from == max(unchanged, floor) and (old self).tracks(log.items, unchanged, floor) {
      @tracks(log.items, log.size, floor)
        and @knows_of(leadership.term, log.items, floor)
        and @adds_only(old self, leadership.term, log.items, floor)
    }
  }

  count = @all.size
  higher = @latest_above(leadership.term, count)
  for offset in from..max(log.size, @all.last()?.log_size else 0) {
    invariant every at: Int, number: Size {
      if from <= at < offset and number > count {
        identical(@versions.at(at, number), @versions.at(at, count + 1))
          and @versions.at(at, number).entry == log.items.get(at)?.entry
      } else {
        identical(@versions.at(at, number), (old @versions).at(at, number))
      }
    }

    entry = log.get(offset)?.entry
    if @versions.at(offset, count).entry == entry { continue }
    @versions.add(offset, Version { since: count + 1, entry })
  }

  @all.push(Win { leadership, log_size: log.size, higher })
}

// The number of the event of the most recent win, or 0 if there is none.
pub fn Wins.latest_election(self) -> Int { @all.last()?.leadership.elected_at else 0 }

// The most recent win of a later term than `term`, at which the log lacked this entry.
pub fn Wins.latest_without(self, index: Int, entry: Entry, term: Int) -> Leadership? {
  claim index < 1 or (result is not none) == @lacked(index, entry, term)

  var number = @latest_above(term, @all.size)
  while number > 0 {
    invariant number <= @all.size and (number == 0 or @all[number - 1].leadership.term > term)

    // A win that was passed over either isn't of a later term, or shares a version with the entry.
    invariant every later in number + 1..=@all.size { not @is_without(later, index, entry, term) }

    version = @versions.at(index - 1, number)
    if version.entry?.value != entry { return @all[number - 1].leadership }
    number = @latest_above(term, version.since - 1)
  }

  none
}

// The number of the latest of the first `count` wins whose term is above `term`, or else 0.
fn Wins.latest_above(self, term: Int, count: Size) -> Size {
  require count <= @all.size

  claim result <= count and every i in result..count { @all[i].leadership.term <= term }
  claim result == 0 or @all[result - 1].leadership.term > term

  var number = count
  while number > 0 and @all[number - 1].leadership.term <= term { number = @all[number - 1].higher }
  number
}

// The version in force at the win with this number.
fn Versions.at(self, offset: Int, number: Size) -> read Version {
  versions = @by_offset.get(offset) else return absent
  versions.last_where(version => version.since <= number) else absent
}

fn Versions.add(edit self, offset: Int, take version: Version) {
  claim every at: Int, number: Size {
    identical(
      @at(at, number),
      if at == offset and number >= (old version).since {
        old version
      } else {
        (old self).at(at, number)
      },
    )
  }

  @by_offset.get_or_insert(offset, []).push(version)
}

// At some win of a later term than `term`, the log lacked this entry.
pub spec fn Wins.lacked(self, index: Int, entry: Entry, term: Int) -> Bool {
  index >= 1 and any number in 1..=@all.size { @is_without(number, index, entry, term) }
}

// Nothing that was known to be lacking has been forgotten.
pub spec fn Wins.remembers(self, before: Wins) -> Bool {
  every index: Int, entry: Entry, term: Int {
    if before.lacked(index, entry, term) { @lacked(index, entry, term) }
  }
}

// Whatever this log lacks past the index `floor` is known to be missing at a win of this term.
pub spec fn Wins.knows_of(self, won: Int, log: [Stored], floor: Size) -> Bool {
  every index: Int, entry: Entry, term: Int {
    if index > floor and term < won and (index > log.size or log[index - 1].entry.value != entry) {
      @lacked(index, entry, term)
    }
  }
}

// And past the index `floor`, nothing else is newly taken to be missing.
pub spec fn Wins.adds_only(self, before: Wins, won: Int, log: [Stored], floor: Size) -> Bool {
  every index: Int, entry: Entry, term: Int {
    if index > floor and @lacked(index, entry, term) and not before.lacked(index, entry, term) {
      term < won and (index > log.size or log[index - 1].entry.value != entry)
    }
  }
}

// From the offset `floor` on, the latest win has the first `unchanged` entries of this log, and
// nothing past its own end.
pub spec fn Wins.tracks(self, log: [Stored], unchanged: Size, floor: Size) -> Bool {
  unchanged <= log.size
    and (every offset in floor..unchanged {
      @versions.at(offset, @all.size).entry == log[offset].entry
    })
    and every offset: Int {
      offset < max(floor, @all.last()?.log_size else 0)
        or @versions.at(offset, @all.size).entry is none
    }
}

spec fn Wins.is_without(self, number: Size, index: Int, entry: Entry, term: Int) -> Bool {
  @all[number - 1].leadership.term > term and @versions.at(index - 1, number).entry?.value != entry
}
