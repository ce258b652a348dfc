// The elections that one member has won, and what its log held at each.
//
// A run may have thousands of elections over one long log. So an election stores only what has
// changed since the one before, and a search passes over many of them at a time.

import ./entry { Entry }
import ./log { Stored }

pub data Leadership { term: Int, elected_at: Int }

data Win {
  leadership: Leadership,
  log_size: Size,
  higher: Size,  // The number of the latest earlier win with a higher term, or 0 if there is none.
}

// What the log held at one offset, from the win with this number until the next version's.
data Version { since: Size, entry: Frozen<Entry>? }

// Wins are numbered from 1, in the order that they happened, which needn't be that of their terms.
pub type Wins {
  all: List<Win> = [],
  versions: Map<Int, List<Version>> = Map(),  // By offset in the log.
}

const absent: Version = Version { since: 1, entry: none }

pub fn Wins.new() -> Wins { Wins {} }

// The entries before the offset `from` aren't read. Each has to be the same as at the last win, or
// else never be asked about again.
pub fn Wins.add(edit self, leadership: Leadership, log: [Stored], from: Size) {
  count = @all.size
  for offset in from..max(log.size, @all.last()?.log_size else 0) {
    entry = log.get(offset)?.entry
    if @version(offset, count).entry == entry { continue }
    @versions.get_or_insert(offset, []).push(Version { since: count + 1, entry })
  }

  higher = @latest_above(leadership.term, count)
  @all.push(Win { leadership, log_size: log.size, higher })
}

// The most recent win of a later term than `term`, at which the log lacked this entry.
pub fn Wins.latest_without(self, index: Int, entry: Entry, term: Int) -> Leadership? {
  var number = @latest_above(term, @all.size)
  while number > 0 {
    version = @version(index - 1, number)
    if version.entry?.value != entry { return @all[number - 1].leadership }
    number = @latest_above(term, version.since - 1)
  }

  none
}

// The number of the latest of the first `count` wins whose term is above `term`, or else 0.
fn Wins.latest_above(self, term: Int, count: Size) -> Size {
  var number = count
  while number > 0 and @all[number - 1].leadership.term <= term { number = @all[number - 1].higher }
  number
}

fn Wins.version(self, offset: Int, number: Size) -> read Version {
  versions = @versions.get(offset) else return absent
  versions.last_where(version => version.since <= number) else absent
}
