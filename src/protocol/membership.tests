fn view(epoch: Size, members: [NodeId]) -> View { View { epoch, members: Set.of(members) } }

test "a lease is counted from when the node asked for it" {
  var service = Membership(3, 100ms)
  expect service.renew(0, 40ms, true, 70ms) == :granted(view(0, [0, 1, 2]), 140ms)
}

test "a silent member is removed when its lease expires, and no sooner" {
  var service = Membership(3, 100ms)
  expect service.renew(1, 99ms, true, 99ms) == :granted(view(0, [0, 1, 2]), 199ms)
  expect service.renew(0, 100ms, true, 100ms) == :granted(view(1, [0, 1]), 200ms)
  expect service.renew(2, 90ms, true, 101ms) == :removed
}

test "if every lease has expired, the first member to be heard from is kept" {
  var service = Membership(3, 100ms)
  expect service.renew(2, 1s, true, 1s) == :granted(view(1, [2]), 1100ms)
}

test "a newcomer's first request admits it in a new epoch, whoever asked first" {
  var service = Membership(2, 100ms)
  expect service.renew(3, 10ms, false, 11ms) == :granted(view(1, [0, 1, 3]), 110ms)
  expect service.renew(3, 20ms, false, 21ms) == :granted(view(1, [0, 1, 3]), 120ms)
  expect service.renew(2, 5ms, false, 22ms) == :granted(view(2, [0, 1, 2, 3]), 105ms)
}

test "a newcomer pushes nobody out until it has caught up" {
  var service = Membership(1, 100ms)
  expect service.renew(1, 1s, false, 1s) == :granted(view(1, [0, 1]), 1100ms)
  expect service.renew(1, 2s, false, 2s) == :granted(view(1, [0, 1]), 2100ms)
  expect service.renew(1, 3s, true, 3s) == :granted(view(2, [1]), 3100ms)
}

test "a newcomer that was removed stays out, however late its first request comes again" {
  var service = Membership(1, 100ms)
  _ = service.renew(1, 0ms, false, 1ms)
  expect service.renew(0, 100ms, true, 101ms) == :granted(view(2, [0]), 200ms)
  expect service.renew(1, 0ms, false, 102ms) == :removed
}
