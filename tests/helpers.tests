import logaudit { Auditor, Entry, Event, InvalidEvent, Membership, Violation }

pub fn abc() -> Membership { Membership.of(["a", "b", "c"]) }

// Records the events in a cluster of a, b and c.
pub fn run(events: [Event]) -> Auditor {
  var auditor = Auditor.new(abc())
  for event in events { auditor.record(event) }
  auditor
}

// Records an event, or says why it was refused.
pub fn refusal(edit auditor: Auditor, event: Event) -> InvalidEvent? {
  auditor.record(event) catch invalid { return invalid }
  none
}

// The entries x and y are of term 1, and w is of term 2.
pub fn x() -> Entry { Entry.command(1, "x") }

pub fn y() -> Entry { Entry.command(1, "y") }

pub fn w() -> Entry { Entry.command(2, "w") }

// Each fault's violation, and the numbers of its evidence.
pub fn found(events: [Event]) -> List<(Violation, List<Int>)> {
  run(events).faults.map(fault => (fault.violation, fault.evidence.map(cited => cited.number)))
}

// Three events, in which a leader wins with its own vote and one other.
pub fn win(leader: Text, term: Int, voter: Text) -> List<Event> {
  [:vote(leader, term, leader), :vote(voter, term, leader), :elect(leader, term)]
}

// Two events for each member, which appends an entry and saves it.
pub fn store(members: [Text], index: Int, entry: Entry) -> List<Event> {
  var events = List<Event>()
  for member in members {
    events.extend([:append(member, index, entry), :save(member, index)])
  }

  events
}

// Eight events, in which a leads term 1 and commits x with b's help.
pub fn commit_x() -> List<Event> {
  win("a", 1, "b") + store(["a", "b"], 1, x()) + [:commit("a", 1)]
}
