import ./log { Log }

test "a copy that is removed again and again has one record, and each removal can be found" {
  entry = Entry.command(1, "x")
  var log = Log.new(), removals = Removals.new()
  log.push(entry, 1)
  log.push(entry, 2)

  // The odd events remove only the second entry.
  for number in 3..100 { removals.add(log, number % 2, number) }

  expect removals.earlier.is_empty()
  expect removals.evidence(1, entry) == [1, 98] and removals.evidence(2, entry) == [2, 99]
  expect removals.evidence(1, entry, before: 50) == [1, 48]
  expect removals.evidence(2, entry, before: 50) == [2, 49]
  expect removals.evidence(1, entry, before: 4) == []
}

test "an early entry's removal is found without reading each later removal of other entries" {
  var source = Log.new(), log = Log.new(), removals = Removals.new()
  for number in 1..=2 { source.push(Entry.command(1, "x"), number) }
  log.bring(Frozen.of(source.memory), 3)
  removals.add(log, 0, 4)

  // Each fault about a conflict at index 1 asks this.
  for number in 5..300_000 {
    removals.add(log, 1, number)
    expect removals.latest_at(1) == 4 and removals.latest_at(2) == number
  }
}
