fn view(epoch: Size, members: [NodeId]) -> View { View { epoch, members: Set.of(members) } }

test "a lease is counted from when the node asked for it" {
  var service = Membership(3, 100ms)
  expect service.renew(0, 40ms, 70ms) == :granted(view(0, [0, 1, 2]), 140ms)
}

test "a silent member is removed when its lease expires, and no sooner" {
  var service = Membership(3, 100ms)
  expect service.renew(1, 99ms, 99ms) == :granted(view(0, [0, 1, 2]), 199ms)
  expect service.renew(0, 100ms, 100ms) == :granted(view(1, [0, 1]), 200ms)
  expect service.renew(2, 90ms, 101ms) == :removed
}

test "if every lease has expired, the first member to be heard from is kept" {
  var service = Membership(3, 100ms)
  expect service.renew(2, 1s, 1s) == :granted(view(1, [2]), 1100ms)
}
