import logaudit { Entry }
import ./helpers { found, store, w, x }

test "two members may not hold different commands of one term at one index" {
  expect found([:append("a", 1, x()), :append("b", 1, Entry.command(1, "other"))])
    == [(:log_mismatch("b", "a", 1, 1), [1, 2])]
  expect found([:append("a", 1, x()), :append("b", 1, x()), :append("c", 1, w())]).is_empty()
}

test "an entry may not be appended after the wrong one, and that is reported once" {
  z = Entry.command(3, "z")
  leader = store(["a"], 1, x()) + store(["a"], 2, z) + store(["a"], 3, z)
  expect found(leader + [:append("b", 1, w()), :append("b", 2, z), :append("b", 3, z)])
    == [(:log_mismatch("b", "a", 2, 3), [1, 3, 7, 8])]
}

test "a copy counts while a crash could bring it back" {
  events = store(["a"], 1, x()) + [:truncate("a", 1)]
  other = Entry.command(1, "other")
  expect found(events + [:append("b", 1, other)]) == [(:log_mismatch("b", "a", 1, 1), [1, 4])]
  expect found(events + [:save("a", 0), :append("b", 1, other)]).is_empty()
}

test "a member may replace an entry that nobody else has, even within a term" {
  expect found(store(["a"], 1, x()) + store(["a", "b"], 1, Entry.command(1, "other"))).is_empty()
}
