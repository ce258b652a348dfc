import ./log { Log }

test "a copy that is removed again and again takes room only for each election in between" {
  entry = Entry.command(1, "x")
  var log = Log.new(), removals = Removals.new()
  log.push(entry, 1)
  for number in 2..100 { removals.add(log.memory, 0, number, elected_at: 0) }
  for number in 101..200 { removals.add(log.memory, 0, number, elected_at: 100) }

  expect removals.earlier[(0, digest(entry))].size == 1
  expect removals.evidence(1, entry) == [1, 199]
  expect removals.evidence(1, entry, before: 100) == [1, 99]
}
