import logaudit { Auditor, Entry, Event, Membership }

// Records the events in a cluster of a, b and c.
pub fn run(events: [Event]) -> Auditor {
  var auditor = Auditor.new(Membership.of(["a", "b", "c"]))
  for event in events { auditor.record(event) }
  auditor
}

pub fn x() -> Entry { Entry.command(1, "x") }

pub fn y() -> Entry { Entry.command(2, "y") }
