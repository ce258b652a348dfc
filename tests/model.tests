// A slow, plain auditor, written from the rules in README.md. It keeps whole lists, reads them from
// the start each time, and calls nothing of the package's.

import logaudit { Entry, Event, MemberState, Membership, Problem, TermState }

// A fault's kind, and the term or index that it's about.
pub type Verdict = (Text, Int)

// The kind for a leader that lacks an entry, which also says what election is to blame.
pub fn missing_from(leader: Str, term: Int, elected_at: Int) -> Text {
  "missing_from_leader {leader}, elected in term {term} at event {elected_at}"
}

// An election, and a copy of its winner as it then was.
pub data Election { name: Text, term: Int, at: Int, winner: Member }

pub data Member {
  is_up: Bool = true,
  term: Int = 0,
  vote: Text? = none,
  saved: TermState = TermState {},
  leads: Int? = none,
  log: List<(Entry, Bool)> = [],  // Each entry, and whether it has been saved.
  disk: List<Entry> = [],
  commit: Int = 0,
  applied: Int = 0,
}

pub data Model {
  initial: Membership,
  members: Map<Text, Member> = Map(),
  past: List<Event> = [],
  elections: List<Election> = [],
  committed: List<(Entry, Int)> = [],  // Each entry, and the term that first committed it.
}

pub fn Member.entries(self) -> List<Entry> { @log.map(((entry, _)) => entry) }

fn Member.at(self, index: Int) -> Entry? { (try @log.get(index - 1)).0 }

fn Member.latest_term(self) -> Int { max(@term, @at(@log.size)?.term else 0) }

pub fn Model.committed_at(self, index: Int) -> Entry? { (try @committed.get(index - 1)).0 }

fn Model.membership(self, me: Member) -> Membership {
  var membership = @initial
  for entry in me.entries() {
    if entry.content is :membership(later) { membership = later }
  }

  membership
}

pub fn Model.state(self, name: Str) -> MemberState {
  me = @members.get(name) else Member {}
  MemberState {
    is_up: me.is_up,
    current: TermState { term: me.term, vote: me.vote },
    saved: me.saved,
    log: me.entries(),
    saved_log: me.disk,
    membership: @membership(me),
    leads: me.leads,
    commit_index: me.commit,
    applied_index: me.applied,
  }
}

fn Model.has_quorum(self, me: Member, agrees: fn(Text) -> Bool) -> Bool {
  membership = @membership(me)
  [membership.voters, membership.outgoing].all(
    group => group.is_empty() or group.count(agrees) > group.count(name => not agrees(name))
  ) and not membership.voters.is_empty()
}

fn Model.is_durable(self, leader: Member, index: Int) -> Bool {
  saved = (leader.log[index - 1].0, true)
  @has_quorum(
    leader,
    name => @members.get(name) is some(other) and other.log.get(index - 1) == saved,
  )
}

fn Model.nobody_else_has(self, name: Str, index: Int) -> Bool {
  @members.all((other, state) => other == name or state.at(index) != @committed_at(index))
}

fn term_of(event: Event) -> Int {
  match event {
    :see_term(_, term) | :vote(_, term, _) | :save_vote(_, term, _) | :elect(_, term) => term
    :append(_, _, entry) => entry.term
    else => 0
  }
}

// Says why an event can't have happened, if it can't.
pub fn Model.problem(self, name: Str, event: Event) -> Problem? {
  me = @members.get(name) else Member {}
  if not me.is_up and event is not (:crash(_) | :restart(_)) { return :member_is_down }
  if term_of(event) < 0 { return :negative_term }
  match event {
    :append(_, index, _) | :truncate(_, index) | :apply(_, index) if index <= 0 => :index_too_low
    :save(_, through) | :commit(_, through) if through < 0 => :index_too_low
    :append(_, index, _) if index > me.log.size + 1 => :append_leaves_gap(me.log.size)
    :save(_, through) if through > me.log.size => :save_past_end(me.log.size)
    else => none
  }
}

// Returns the faults of an event that has no problem.
pub fn Model.step(edit self, name: Text, event: Event) -> List<Verdict> {
  var me = @members.get(name) else Member {}
  term = term_of(event)
  if term > me.term { me = Member { ..me, term, vote: none, leads: none } }

  var verdicts = List<Verdict>()
  match event {
    :see_term(_, _) => {}
    :save_vote(_, _, vote) => {
      me.saved = TermState { term, vote }
      if term == me.term and vote is not none { me.vote = vote }
    }
    :vote(_, _, candidate) => {
      if term == me.term { me.vote = candidate }
      voted =
        @past.any(old_event => old_event is :vote(who, when, _) and who == name and when == term)
      if voted and not @past.has(event) { verdicts.push(("double_vote", term)) }
    }
    :elect(_, _) => verdicts = @elect(name, edit me, term)
    :append(_, index, entry) => if me.at(index) != entry {
      verdicts = @truncate(name, edit me, index)
      me.log.push((entry, false))
      if @members.any(
        (other, state) => other != name
          and (differ(me.entries(), state.entries()) or differ(me.entries(), state.disk))
      ) {
        verdicts.push(("log_mismatch", index))
      }
    }
    :truncate(_, from) => verdicts = @truncate(name, edit me, from)
    :save(_, through) => if me.log[through..].all(((_, is_saved)) => not is_saved) {
      me.disk = copy me.entries()[..through]
      for offset in 0..through { me.log[offset].1 = true }
    }
    :commit(_, through) => verdicts = @commit(edit me, through)
    :apply(_, index) => {
      if me.at(index) is none or me.at(index) != @committed_at(index) {
        verdicts.push(("unsupported_apply", index))
      }

      if index <= me.applied { verdicts.push(("apply_out_of_order", index)) }
      me.applied = index
    }
    :crash(_) | :restart(_) => {
      before = copy me
      me = Member {
        is_up: event is :restart(_),
        term: me.saved.term,
        vote: me.saved.vote,
        saved: me.saved,
        log: me.disk.map(entry => (entry, true)),
        disk: me.disk,
      }

      verdicts = first_index(
        "last_copy_crashed",
        @committed.size,
        index => before.at(index) == @committed_at(index)
          and me.at(index) != before.at(index)
          and @nobody_else_has(name, index),
      )
    }
  }

  @members[name] = me
  @past.push(event)
  verdicts
}

fn first_index(kind: Text, size: Int, is_bad: fn(Int) -> Bool) -> List<Verdict> {
  for index in 1..=size {
    if is_bad(index) { return [(kind, index)] }
  }

  []
}

// Whether another log has the term of our last entry at its index, and yet isn't like ours there.
fn differ(ours: [Entry], theirs: [Entry]) -> Bool {
  last = ours.size - 1
  if theirs.size < ours.size or theirs[last].term != ours[last].term { return false }
  theirs[last] != ours[last] or (last > 0 and theirs[last - 1].term != ours[last - 1].term)
}

fn Model.elect(edit self, name: Text, edit me: Member, term: Int) -> List<Verdict> {
  var verdicts = List<Verdict>()
  if not @has_quorum(me, voter => @past.has(:vote(voter, term, name))) {
    verdicts.push(("unsupported_election", term))
  }

  if @past.first_where(event => event is :elect(_, when) and when == term) is some(first)
      and first != :elect(name, term) {
    verdicts.push(("two_leaders", term))
  }

  me.leads = term
  @elections.push(Election { name, term, at: @past.size + 1, winner: me })
  verdicts + first_index(
    missing_from(name, term, @past.size + 1),
    @committed.size,
    index => @committed[index - 1].1 < term and me.at(index) != @committed_at(index),
  )
}

fn Model.truncate(self, name: Text, edit me: Member, from: Int) -> List<Verdict> {
  verdicts = first_index("truncated", @committed.size, index => {
    knows = index <= me.commit or me.latest_term() >= @committed[index - 1].1
    index >= from
      and me.at(index) == @committed_at(index)
      and (knows or @nobody_else_has(name, index))
  })

  me.log.truncate(from - 1)
  me.commit = min(me.commit, from - 1)
  verdicts
}

fn Model.commit(edit self, edit me: Member, through: Int) -> List<Verdict> {
  last = min(through, me.log.size)
  known = @committed.size
  var verdicts = List<Verdict>()
  for index in me.commit + 1..=min(last, known) {
    if me.at(index) != @committed_at(index) { verdicts.push(("conflicting_commit", index)) }
  }

  verdicts += @shortfall(me, through)

  term = me.leads else me.latest_term()
  for name, other in @members {
    var latest = List<Verdict>()
    for election in @elections {
      if election.name != name or election.term <= term { continue }
      failure = first_index(missing_from(name, election.term, election.at), last, index => {
        lacked = election.winner.at(index) != me.at(index)
        lacks = other.leads == election.term and other.at(index) != me.at(index)
        index > known and (lacked or lacks)
      })

      if not failure.is_empty() { latest = failure }
    }

    verdicts += latest
  }

  for offset in known..last { @committed.push((me.log[offset].0, term)) }
  me.commit = max(me.commit, last)
  verdicts
}

fn Model.shortfall(self, me: Member, through: Int) -> List<Verdict> {
  last = min(through, me.log.size)
  if last > @committed.size {
    term = me.leads else return [("not_leader", @committed.size + 1)]
    weak = first_index(
      "no_majority",
      last,
      index => index > @committed.size and not @is_durable(me, index),
    )
    if not weak.is_empty() { return weak }

    var own = me.log.size + 1
    while me.at(own - 1)?.term == term { own -= 1 }
    is_covered = me.at(last)?.term == term or (own <= me.log.size and @is_durable(me, own))
    if not is_covered { return [("earlier_term", last)] }
  }

  if through > last { [("not_in_log", last + 1)] } else { [] }
}
