fn log_of(commands: [Text]) -> Log {
  var log = Log.new()
  for command in commands { log.push(Entry.command(1, command), 0) }
  log
}

fn Log.entries(self) -> List<Entry> { @memory.map(stored => stored.entry.value) }

test "a crash loses the entries that weren't saved" {
  var log = log_of(["x", "y", "z"])
  log.save(2)
  expect log.has_saved(2, Entry.command(1, "y"))
  expect log.holds(3, Entry.command(1, "z")) and not log.has_saved(3, Entry.command(1, "z"))
  log.crash()
  expect log.entries() == log_of(["x", "y"]).entries()
}

test "a crash undoes a truncation that wasn't saved" {
  var log = log_of(["x", "y"])
  log.save(2)
  log.truncate(1)
  log.push(Entry.command(2, "z"), 0)
  expect not log.has_saved(2, Entry.command(1, "y")) and not log.has_saved(2, Entry.command(2, "z"))
  log.crash()
  expect log.entries() == log_of(["x", "y"]).entries() and log.saved == 2
}

test "a saved truncation outlasts a crash" {
  var log = log_of(["x", "y"])
  log.save(2)
  log.truncate(1)
  log.save(1)
  log.crash()
  expect log.entries() == [Entry.command(1, "x")]
}

test "a late report of a save takes nothing back" {
  var log = log_of(["x", "y"])
  log.save(2)
  log.save(1)
  log.crash()
  expect log.memory.size == 2
}

test "the latest membership follows truncations and crashes" {
  var log = log_of(["x"])
  expect log.latest_membership() is none
  log.push(Entry.membership(1, Membership.of(["a"])), 7)
  log.save(2)
  log.push(Entry.membership(1, Membership.of(["a", "b"])), 8)
  log.push(Entry.command(1, "y"), 9)
  expect log.latest_membership() == (Membership.of(["a", "b"]), 3)
  log.truncate(1)
  expect log.latest_membership() is none
  log.crash()
  expect log.latest_membership() == (Membership.of(["a"]), 2)
}
