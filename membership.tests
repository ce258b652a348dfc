test "a majority is more than half" {
  expect Membership.of(["a"]).is_majority(["a"])
  expect Membership.of(["a", "b", "c"]).is_majority(["c", "a"])
  expect not Membership.of(["a", "b", "c"]).is_majority(["a"])
  expect not Membership.of(["a", "b", "c", "d"]).is_majority(["a", "b"])
  expect not Membership.of([]).is_majority(["a"])
}

test "outsiders and repeated names add nothing" {
  expect not Membership.of(["a", "b", "c"]).is_majority(["a", "a", "x"])
  expect not Membership.of(["a", "a", "a", "b"]).is_majority(["a"])
}

test "a joint membership needs a majority of each group" {
  joint = Membership.joint(["a", "b", "c"], ["c", "d", "e"])
  expect joint.is_majority(["a", "c", "d"])
  expect not joint.is_majority(["a", "b", "c"])
  expect not joint.is_majority(["c", "d", "e"])
}

test "the order of the names doesn't matter" {
  expect Membership.of(["b", "a"]) == Membership.of(["a", "b"])
  expect "{Membership.joint(["b", "a"], ["c"])}" == `["a", "b"] joint with ["c"]`
}
