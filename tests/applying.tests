import logaudit { Event }
import ./helpers { commit_x, found, store, w, x }

test "any member may apply a committed entry, and again after a restart" {
  expect found(commit_x() + [:apply("a", 1), :apply("b", 1), :restart("b"), :apply("b", 1)])
    .is_empty()
}

test "an entry may not be applied before it's committed" {
  expect found(store(["a", "b"], 1, x()) + [:apply("a", 1)])
    == [(:unsupported_apply("a", 1, x(), none), [1, 5])]
  expect found([:apply("a", 1)]) == [(:unsupported_apply("a", 1, none, none), [1])]
}

test "a member may not apply another entry than the committed one, or one that it lacks" {
  expect found(commit_x() + [:append("c", 1, w()), :apply("c", 1)])
    == [(:unsupported_apply("c", 1, w(), x()), [4, 8, 9, 10])]
  expect found(commit_x() + [:apply("c", 1)])
    == [(:unsupported_apply("c", 1, none, x()), [4, 8, 9])]
}

test "a member may skip an index, but not repeat one or go backward" {
  events = commit_x() + store(["a", "b"], 2, x()) + [:commit("a", 2), :apply("a", 2)]
  expect found(events).is_empty()
  index = each(1, 2)
  expect found(events + [:apply("a", index)]) == [(:apply_out_of_order("a", index, 2), [14, 15])]
}

test "each index that a member applies again is reported, and not only the first" {
  events = commit_x() + store(["a", "b"], 2, x()) + [:commit("a", 2)]
  expect found(events + [:apply("a", 1), :apply("a", 2), :apply("a", 1), :apply("a", 2)])
    == [(:apply_out_of_order("a", 1, 2), [15, 16]), (:apply_out_of_order("a", 2, 2), [15, 17])]
}

test "an entry that came back has the latest crash cited, even if nothing is committed" {
  events = store(["a"], 1, x()) + [:truncate("a", 1), :restart("a"), :crash("a"), :restart("a")]
  expect found(events + [:apply("a", 1)]) == [(:unsupported_apply("a", 1, x(), none), [1, 5, 7])]
}

test "a copy that was never removed has no crash cited, even if an earlier copy was" {
  events = store(["a"], 1, x()) + [:truncate("a", 1)] + store(["a"], 1, x()) + [:restart("a")]
  expect found(events + [:apply("a", 1)]) == [(:unsupported_apply("a", 1, x(), none), [4, 7])]
}

test "a copy that came back in place of a later one of the same entry has the crash cited" {
  events = store(["a"], 1, x()) + [:truncate("a", 1), :append("a", 1, x()), :restart("a")]
  expect found(events + [:apply("a", 1)]) == [(:unsupported_apply("a", 1, x(), none), [1, 5, 6])]
}

test "an apply of a missing entry cites the latest removal at its index, whatever that took" {
  removal = each(Event.truncate("c", 1), :restart("c"))
  events = commit_x() + [:append("c", 1, x()), :restart("c"), :append("c", 1, w()), removal]
  expect found(events + [:apply("c", 1)]).last()
    == (:unsupported_apply("c", 1, none, x()), [4, 8, 11, 12, 13])
}
