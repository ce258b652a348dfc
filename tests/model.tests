// A slow, plain auditor, written from the rules in README.md and NOTES.md. It keeps whole lists,
// reads them from the start each time, and calls nothing of the package's.

import logaudit { Entry, Event, Loss, MemberState, Membership, Problem, TermState, Violation }

// A fault's violation, and the numbers of the earlier events that show it, in any order.
pub type Verdict = (Violation, List<Int>)

// A member's copy of an entry, and the numbers of the event that stored it and of the append that
// it goes back to. Those differ if an install brought it.
pub data Held {
  entry: Entry,
  at: Int,
  origin: Int,
  is_saved: Bool = false,
  is_waiting: Bool = false,  // A save has named it, but couldn't reach it then.
  came_back: Bool = false,
}

// An election, and a copy of its winner as it then was.
pub data Election { name: Text, term: Int, at: Int, winner: Member }

// The first commit at an index, and the numbers of the committer's append and of the commit.
pub data Commit { entry: Entry, term: Int, events: List<Int> }

// A copy that left its member's log, and the number of the event that took it out.
pub data Removal { name: Text, index: Int, held: Held, at: Int }

// The entries that a snapshot stands for, and the number of its taking.
pub data Snapshot { log: List<Held>, at: Int }

pub data Member {
  is_up: Bool = true,
  term: Int = 0,
  vote: Text? = none,
  saved: TermState = TermState {},
  leads: Int? = none,
  log: List<Held> = [],
  disk: List<Held> = [],
  commit: Int = 0,
  applied: Int = 0,
  crashed_at: Int = 0,
}

pub data Model {
  initial: Membership,
  members: Map<Text, Member> = Map(),
  past: List<Event> = [],
  elections: List<Election> = [],
  committed: List<Commit> = [],
  removals: List<Removal> = [],
  snapshots: Map<Text, Snapshot> = Map(),
  losers: List<(Text, Int, Entry)> = [],  // Who has committed which conflicting entry, and where.
}

fn entries_of(log: [Held]) -> List<Entry> { log.map(held => held.entry) }

fn Held.events(self) -> List<Int> { [@origin, @at] }

pub fn Member.at(self, index: Int) -> Entry? { @log.get(index - 1)?.entry }

fn Member.has_saved(self, index: Int, entry: Entry) -> Bool {
  @at(index) == entry and @log[index - 1].is_saved
}

fn Member.latest_term(self) -> Int { max(@term, @at(@log.size)?.term else 0) }

// The append of the membership in force, unless that is the initial one.
pub fn Member.membership_events(self) -> List<Int> {
  if @log.last_where(held => held.entry.content is :membership(_)) is some(held) {
    held.events()
  } else {
    []
  }
}

pub fn Model.committed_at(self, index: Int) -> Entry? { @committed.get(index - 1)?.entry }

// The number of the event that is being judged.
fn Model.now(self) -> Int { @past.size + 1 }

fn Model.membership(self, me: Member) -> Membership {
  var membership = @initial
  for held in me.log {
    if held.entry.content is :membership(later) { membership = later }
  }

  membership
}

pub fn Model.state(self, name: Str) -> MemberState {
  me = @members.get(name) else Member {}
  MemberState {
    is_up: me.is_up,
    current: TermState { term: me.term, vote: me.vote },
    saved: me.saved,
    log: entries_of(me.log),
    saved_log: entries_of(me.disk),
    membership: @membership(me),
    leads: me.leads,
    commit_index: me.commit,
    applied_index: me.applied,
  }
}

fn Model.has_quorum(self, me: Member, agrees: fn(Text) -> Bool) -> Bool {
  membership = @membership(me)
  [membership.voters, membership.outgoing].all(
    group => group.is_empty() or group.count(agrees) > group.count(name => not agrees(name))
  ) and not membership.voters.is_empty()
}

pub fn Model.is_durable(self, leader: Member, index: Int) -> Bool {
  entry = leader.log[index - 1].entry
  @has_quorum(leader, name => @members.get(name) is some(other) and other.has_saved(index, entry))
}

fn Model.nobody_else_has(self, name: Str, index: Int) -> Bool {
  @members.all((other, state) => other == name or state.at(index) != @committed_at(index))
}

fn Model.term_of(self, event: Event) -> Int {
  match event {
    :see_term(_, term) | :vote(_, term, _) | :save_vote(_, term, _) | :elect(_, term) => term
    :append(_, _, entry) => entry.term
    :install(_, label) => @snapshots.get(label)?.log.last()?.entry.term else 0
    else => 0
  }
}

// Says why an event can't have happened, if it can't.
pub fn Model.problem(self, name: Str, event: Event) -> Problem? {
  me = @members.get(name) else Member {}
  if not me.is_up and event is not (:crash(_) | :restart(_) | :wipe(_)) { return :member_is_down }
  if @term_of(event) < 0 { return :negative_term }
  match event {
    :append(_, index, _) | :truncate(_, index) | :apply(_, index) if index <= 0 => :index_too_low
    :save(_, through) | :commit(_, through) | :compact(_, through) if through < 0 => :index_too_low
    :append(_, index, _) if index > me.log.size + 1 => :append_leaves_gap(me.log.size)
    :save(_, through) if through > me.log.size => :save_past_end(me.log.size)
    :snapshot(_, label, _) if @snapshots.has(label) => :snapshot_name_reused
    :snapshot(_, _, through) if through <= 0 => :index_too_low
    :snapshot(_, _, through) if through > me.log.size => :snapshot_past_end(me.log.size)
    :install(_, label) | :save_snapshot(_, label) if not @snapshots.has(label) => :unknown_snapshot
    else => none
  }
}

// Returns the faults of an event that has no problem.
pub fn Model.step(edit self, name: Text, event: Event) -> List<Verdict> {
  var me = @members.get(name) else Member {}
  term = @term_of(event)
  if term > me.term { me = Member { ..me, term, vote: none, leads: none } }

  var verdicts = List<Verdict>()
  match event {
    :see_term(_, _) => {}
    :save_vote(_, _, vote) => {
      me.saved = TermState { term, vote }
      if term == me.term and vote is not none { me.vote = vote }
    }
    :vote(_, _, candidate) => {
      if term == me.term { me.vote = candidate }
      verdicts = @double_vote(name, me, term, candidate)
    }
    :elect(_, _) => verdicts = @elect(name, edit me, term)
    :append(_, index, entry) => if me.at(index) != entry {
      verdicts = @truncate(name, edit me, index)
      me.log.push(Held { entry, at: @now(), origin: @now() })
      verdicts += @mismatch(name, me)
    }
    :truncate(_, from) => verdicts = @truncate(name, edit me, from)
    :save(_, through) => me.save(through)
    :commit(_, through) => verdicts = @commit(name, edit me, through)
    :apply(_, index) => verdicts = @apply(name, edit me, index)
    :crash(_) | :restart(_) => {
      verdicts = @crash(name, edit me)
      me.is_up = event is :restart(_)
    }
    :snapshot(_, label, through) => {
      @snapshots[label] = Snapshot { log: copy me.log[..through], at: @now() }
      verdicts = @commit(name, edit me, through)
    }
    :install(_, label) => verdicts = @install(name, edit me, label)
    :save_snapshot(_, label) => me.save_snapshot(@snapshots[label])
    :compact(_, through) => verdicts = @compact(name, through)
    :wipe(_) => verdicts = @wipe(name, edit me)
  }

  for offset, held in (@members.get(name) else Member {}).log {
    if me.at(offset + 1) != held.entry {
      @removals.push(Removal { name, index: offset + 1, held, at: @now() })
    }
  }

  @members[name] = me
  @past.push(event)
  verdicts.map(((violation, cited)) => (violation, cited + @takings(cited + [@past.size])))
}

// The takings of the snapshots that any of these events install.
fn Model.takings(self, numbers: [Int]) -> List<Int> {
  numbers.filter_map(number => {
    :install(_, label) = @past[number - 1] else return none
    some(@snapshots[label].at)
  })
}

fn Member.first_unsaved_brought(self) -> Int? {
  @log.find_where(held => held.at != held.origin and not held.is_saved)
}

// An unsaved copy's events, and the install that its save is waiting on.
fn Member.unsaved_events(self, index: Int) -> List<Int> {
  held = @log[index - 1]
  if not held.is_waiting { return held.events() }
  held.events() + [@log[@first_unsaved_brought() else panic("it waits")].at]
}

fn Member.save(edit self, through: Int) {
  before = min(through, @first_unsaved_brought() else through)
  @write(before)
  for offset in before..through { @log[offset].is_waiting = true }
}

fn Member.write(edit self, through: Int) {
  if @log[through..].any(held => held.is_saved) { return }
  for offset in 0..through { @log[offset].is_saved = true }
  @disk = copy @log[..through]
}

fn Member.save_snapshot(edit self, snapshot: Snapshot) {
  size = snapshot.log.size
  if entries_of(@log.first_items(size)) != entries_of(snapshot.log) { return }
  if not @log[size - 1].is_saved { @write(size) }
  if @log.find_last_where(held => held.is_waiting and not held.is_saved) is some(last) {
    @save(last + 1)
  }
}

// The number of the member's latest wipe, if it has had one.
fn Model.latest_wipe(self, name: Text) -> Int? {
  1 + try @past.find_last_where(event => event == :wipe(name))
}

fn Model.has_saved_snapshot(self, name: Text, label: Text) -> Bool {
  @past[(@latest_wipe(name) else 0)..].has(:save_snapshot(name, label))
}

fn Model.compact(self, name: Text, through: Int) -> List<Verdict> {
  is_safe = through == 0
    or @snapshots.any(
      (label, snapshot) => snapshot.log.size >= through and @has_saved_snapshot(name, label)
    )
  if is_safe { return [] }
  cited = [@latest_snapshot(name), @latest_wipe(name)].filter_map(number => number)
  [(:unsafe_compaction(name, through), cited)]
}

// The number of a member's latest taking or install, if it has had one.
fn Model.latest_snapshot(self, name: Text) -> Int? {
  1 + try @past.find_last_where(
    event => event is (:snapshot(who, _, _) | :install(who, _)) and who == name
  )
}

fn Model.install(edit self, name: Text, edit me: Member, label: Text) -> List<Verdict> {
  snapshot = @snapshots[label]
  size = snapshot.log.size
  var verdicts = List<Verdict>()
  if first_index(size, index => me.at(index) != snapshot.log[index - 1].entry) is some(cut) {
    verdicts = @truncate(name, edit me, cut)
    for held in snapshot.log[cut - 1..] {
      me.log.push(Held { entry: held.entry, at: @now(), origin: held.origin })
    }
  }

  if @has_saved_snapshot(name, label) { me.save_snapshot(snapshot) }
  verdicts += @commit(name, edit me, size)
  if size < me.applied { verdicts.push(@out_of_order(name, me, size)) }
  me.applied = max(me.applied, size)
  verdicts
}

fn first_index(size: Int, is_bad: fn(Int) -> Bool) -> Int? {
  for index in 1..=size {
    if is_bad(index) { return index }
  }

  none
}

fn Model.double_vote(self, name: Text, me: Member, term: Int, candidate: Text) -> List<Verdict> {
  if @past.has(:vote(name, term, candidate)) { return [] }
  for offset, event in @past {
    if event is :vote(who, when, first) and who == name and when == term {
      since = [@latest_wipe(name) else 0, me.crashed_at].filter(number => number > offset)
      return [(:double_vote(name, term, first, candidate), [offset + 1] + since.first_items(1))]
    }
  }

  []
}

// Finds another log that has the term of our last entry at its index, and yet isn't like ours
// there.
fn Model.mismatch(self, name: Text, me: Member) -> List<Verdict> {
  ours = me.log
  last = ours.size - 1
  for other, state in @members {
    for theirs in [state.log, state.disk] {
      if other == name or theirs.get(last)?.entry.term != ours[last].entry.term { continue }
      violation = Violation.log_mismatch(name, other, ours.size, ours[last].entry.term)
      if theirs[last].entry != ours[last].entry { return [(violation, theirs[last].events())] }
      if last > 0 and theirs[last - 1].entry.term != ours[last - 1].entry.term {
        return [
          (violation, theirs[last].events() + theirs[last - 1].events() + ours[last - 1].events()),
        ]
      }
    }
  }

  []
}

// The latest removal of an entry from a member before some event, and the append of that copy.
fn Model.removal_events(self, name: Text, index: Int, entry: Entry, before: Int) -> List<Int> {
  latest = @removals.last_where(
    removal => (removal.name, removal.index, removal.held.entry) == (name, index, entry)
      and removal.at < before
  ) else return []
  latest.held.events() + [latest.at]
}

// The same, of whatever entry was last at an index.
fn Model.gap_events(self, name: Text, index: Int) -> List<Int> {
  latest =
    @removals.last_where(removal => removal.name == name and removal.index == index) else return []
  latest.held.events() + [latest.at]
}

fn Model.lost(self, name: Text, index: Int, loss: Loss, also: [Int]) -> Verdict {
  commit = @committed[index - 1]
  (:lost_entry(name, index, commit.entry, loss), commit.events + also)
}

fn Model.elect(edit self, name: Text, edit me: Member, term: Int) -> List<Verdict> {
  var verdicts = List<Verdict>(), voters = List<Text>(), cited = me.membership_events()
  for offset, event in @past {
    if event is :vote(voter, _, _) and event == :vote(voter, term, name) and not voters.has(voter) {
      voters.push(voter)
      cited.push(offset + 1)
    }
  }

  if not @has_quorum(me, voter => voters.has(voter)) {
    verdicts.push((:unsupported_election(name, term, voters, @membership(me)), cited))
  }

  if @elections.first_where(election => election.term == term) is some(first)
      and first.name != name {
    verdicts.push((:two_leaders(term, first.name, name), [first.at]))
  }

  lacked = first_index(
    @committed.size,
    index => @committed[index - 1].term < term and me.at(index) != @committed_at(index),
  )
  if lacked is some(index) {
    removal = @removal_events(name, index, @committed[index - 1].entry, @now())
    verdicts.push(@lost(name, index, :missing_from_leader(term), removal))
  }

  me.leads = term
  @elections.push(Election { name, term, at: @now(), winner: me })
  verdicts
}

fn Model.truncate(self, name: Text, edit me: Member, from: Int) -> List<Verdict> {
  before = copy me
  me.log.truncate(from - 1)
  me.commit = min(me.commit, from - 1)

  lost = first_index(@committed.size, index => {
    knows = index <= before.commit or before.latest_term() >= @committed[index - 1].term
    index >= from
      and before.at(index) == @committed_at(index)
      and (knows or @nobody_else_has(name, index))
  }) else return []

  [@lost(name, lost, :truncated, before.log[lost - 1].events())]
}

fn Model.crash(self, name: Text, edit me: Member) -> List<Verdict> {
  for offset, edit held in me.disk {
    if me.log.get(offset)?.at != held.at { held.came_back = true }
  }

  before = copy me
  me = Member {
    term: me.saved.term,
    vote: me.saved.vote,
    saved: me.saved,
    log: me.disk,
    disk: me.disk,
    crashed_at: if me.is_up { @now() } else { me.crashed_at },
  }

  lost = first_index(
    @committed.size,
    index => before.at(index) == @committed_at(index)
      and me.at(index) != before.at(index)
      and @nobody_else_has(name, index),
  ) else return []
  [@lost(name, lost, :last_copy_crashed, before.unsaved_events(lost))]
}

fn Model.wipe(self, name: Text, edit me: Member) -> List<Verdict> {
  before = copy me
  me = Member { is_up: false, crashed_at: me.crashed_at }

  lost = first_index(
    @committed.size,
    index => before.at(index) == @committed_at(index) and @nobody_else_has(name, index),
  ) else return []
  [@lost(name, lost, :last_copy_wiped, before.log[lost - 1].events())]
}

// A copy's append, and the member's latest crash too if that copy ever came back from its disk.
fn Member.holding_events(self, held: Held) -> List<Int> {
  if held.came_back { held.events() + [@crashed_at] } else { held.events() }
}

fn Model.apply(self, name: Text, edit me: Member, index: Int) -> List<Verdict> {
  var verdicts = List<Verdict>()
  if me.at(index) is none or me.at(index) != @committed_at(index) {
    var cited: List<Int> = @committed.get(index - 1)?.events else []
    cited += if me.log.get(index - 1) is some(held) {
      me.holding_events(held)
    } else {
      @gap_events(name, index)
    }

    verdicts.push((:unsupported_apply(name, index, me.at(index), @committed_at(index)), cited))
  }

  if index <= me.applied { verdicts.push(@out_of_order(name, me, index)) }
  me.applied = max(me.applied, index)
  verdicts
}

fn Model.out_of_order(self, name: Text, me: Member, index: Int) -> Verdict {
  offset = @past.find_last_where(
    event => event == :apply(name, me.applied)
      or (event is :install(who, label)
        and who == name
        and @snapshots[label].log.size == me.applied)
  ) else panic("applied")
  (:apply_out_of_order(name, index, me.applied), [offset + 1])
}

fn Model.commit(edit self, name: Text, edit me: Member, through: Int) -> List<Verdict> {
  last = min(through, me.log.size)
  known = @committed.size
  var verdicts = List<Verdict>(), repeats = 0
  for index in me.commit + 1..=min(last, known) {
    first = @committed[index - 1]
    mine = me.log[index - 1]
    if mine.entry == first.entry { continue }
    if @losers.has((name, index, mine.entry)) {
      repeats += 1
      if repeats > 1 { continue }
    }

    @losers.push((name, index, mine.entry))
    cited = first.events + me.holding_events(mine)
    verdicts.push((:conflicting_commit(index, first.entry, mine.entry), cited))
  }

  if @shortfall(name, me, through) is some(verdict) { verdicts.push(verdict) }

  term = me.leads else me.latest_term()
  for leader, other in @members {
    var latest = List<Verdict>()
    for election in @elections {
      if election.name != leader or election.term <= term { continue }
      failed = first_index(last, index => {
        lacked = election.winner.at(index) != me.at(index)
        lacks = other.leads == election.term and other.at(index) != me.at(index)
        index > known and (lacked or lacks)
      }) else continue

      mine = me.log[failed - 1]
      loss = Loss.missing_from_leader(election.term)
      before = if election.winner.at(failed) == mine.entry { @now() } else { election.at }
      removal = @removal_events(leader, failed, mine.entry, before)
      var cited = removal + mine.events() + [election.at]
      if leader == name and (removal.last() else 0) > mine.at { cited.push(me.crashed_at) }
      latest = [(:lost_entry(leader, failed, mine.entry, loss), cited)]
    }

    verdicts += latest
  }

  for offset in known..last {
    mine = me.log[offset]
    @committed.push(Commit { entry: mine.entry, term, events: mine.events() + [@now()] })
  }

  me.commit = max(me.commit, last)
  verdicts
}

fn Model.shortfall(self, name: Text, me: Member, through: Int) -> Verdict? {
  last = min(through, me.log.size)
  known = @committed.size
  if last > known {
    term = me.leads else {
      cited = @former_leader_events(name) + me.log[known].events()
      return (:unsupported_commit(name, known + 1, :not_leader), cited)
    }

    election = @elections.last_where(election => election.name == name) else panic("it was elected")
    if first_index(last, index => index > known and not @is_durable(me, index)) is some(weak) {
      return @no_majority(name, me, weak, election.at)
    }

    var own = me.log.size + 1
    while me.at(own - 1)?.term == term { own -= 1 }
    is_covered = own <= me.log.size and @is_durable(me, own)
    exposed = first_index(
      last,
      index => index > known and me.log[index - 1..last].all(held => held.entry.term != term),
    )
    if not is_covered and exposed is some(index) {
      mine = me.log[index - 1]
      violation = Violation.unsupported_commit(name, index, :earlier_term(mine.entry.term, term))
      return (violation, me.membership_events() + mine.events() + [election.at])
    }
  }

  if through <= last { return none }
  (:unsupported_commit(name, last + 1, :not_in_log), @gap_events(name, last + 1))
}

// A member's latest election, and its first crash, wipe or later term after that.
fn Model.former_leader_events(self, name: Text) -> List<Int> {
  election = @elections.last_where(election => election.name == name) else return []
  offset = @past[election.at..].find_where(
    event => event.member() == name
      and (event is (:crash(_) | :restart(_) | :wipe(_)) or @term_of(event) > election.winner.term)
  ) else panic("it no longer leads")
  [election.at, election.at + offset + 1]
}

fn Model.no_majority(self, name: Text, me: Member, index: Int, elected_at: Int) -> Verdict {
  mine = me.log[index - 1]
  var saved_by = List<Text>(), unsaved_by = List<Text>()
  var cited = me.membership_events() + mine.events() + [elected_at]
  for other, state in @members {
    if state.has_saved(index, mine.entry) {
      saved_by.push(other)
    } else if state.at(index) == mine.entry {
      unsaved_by.push(other)
      cited += state.unsaved_events(index)
    } else if @membership(me).voters.union(@membership(me).outgoing).has(other) {
      cited += @removal_events(other, index, mine.entry, @now())
    }
  }

  (:unsupported_commit(name, index, :no_majority(saved_by, unsaved_by, @membership(me))), cited)
}
