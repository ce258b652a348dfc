import system { FakeLog, FakeStdout }

test "the demo shows the hasty commit, and then the loss that it leads to" {
  var stdout = FakeStdout.new()
  code = with Console = edit stdout, Log = FakeLog.new() { main() }
  expect code == 0
  headlines = stdout.out.utf8_lossy().lines().filter(line => line.starts_with("event"))
  expect headlines == [
    `event 7: unsupported commit: a committed index 1, but it was saved by ["a"], `
      + `which isn't a majority of ["a", "b", "c"] (it was unsaved on ["b"])`,
    `event 12: lost entry: "pay ann" of term 1 was committed at index 1, `
      + `but b led term 2 without it`,
  ]
}
