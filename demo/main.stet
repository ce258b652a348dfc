// Audits a run in which a follower acknowledges an entry before saving it.

import logaudit { Entry, Event, Membership }

fn main() {
  payment = Entry.command(1, "pay ann")
  trace: List<Event> = [
    :vote("a", term: 1, candidate: "a"),
    :vote("b", term: 1, candidate: "a"),
    :elect("a", term: 1),
    :append("a", index: 1, entry: payment),
    :save("a", through: 1),
    :append("b", index: 1, entry: payment),
    :commit("a", through: 1),  // But b hasn't saved it yet.
    :crash("b"),
    :restart("b"),
    :vote("b", term: 2, candidate: "b"),
    :vote("c", term: 2, candidate: "b"),
    :elect("b", term: 2),
  ]

  faults = logaudit.audit(Membership.of(["a", "b", "c"]), trace)
  if faults.is_empty() { Console.print("No promise was broken.") }
  for fault in faults { Console.print("{fault}") }
}
