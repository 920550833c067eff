import /src/fixtures { view_of }

test "a lease is counted from when the node asked for it" {
  var service = Membership(3, 100ms)
  expect service.renew(0, 40ms, true, 70ms) == :granted(view_of(0, [0, 1, 2]), 140ms)
}

test "a silent member is removed when its lease expires, and no sooner" {
  var service = Membership(3, 100ms)
  for node in [0, 1] {
    expect service.renew(node, 99ms, true, 99ms) == :granted(view_of(0, [0, 1, 2]), 199ms)
  }

  expect service.renew(0, 100ms, true, 100ms) == :granted(view_of(1, [0, 1]), 200ms)
  expect service.renew(2, 90ms, true, 101ms) == :removed
}

test "if every lease has expired, those that are heard from within a lease of the first are kept" {
  var service = Membership(3, 100ms)
  expect service.renew(2, 1s, true, 1s) == :granted(view_of(0, [0, 1, 2]), 1100ms)
  expect service.renew(1, 1099ms, true, 1099ms) == :granted(view_of(0, [0, 1, 2]), 1199ms)
  expect service.renew(1, 1100ms, true, 1100ms) == :granted(view_of(1, [1, 2]), 1200ms)
}

test "a renewal is late from the moment that its lease expires by the service's clock" {
  var service = Membership(2, 100ms)
  expect service.renew(0, 90ms, true, 100ms) == :granted(view_of(0, [0, 1]), 190ms)
}

test "extra time also goes to a member whose lease is still running, or that's catching up" {
  var service = Membership(1, 100ms)
  _ = service.renew(1, 50ms, false, 50ms)
  _ = service.renew(0, 120ms, true, 120ms)
  expect service.renew(0, 219ms, true, 219ms) == :granted(view_of(1, [0, 1]), 319ms)
  expect service.renew(0, 220ms, true, 220ms) == :granted(view_of(2, [0]), 320ms)
}

test "a member gets extra time again only if it has renewed since" {
  var service = Membership(3, 100ms)
  _ = service.renew(0, 1s, true, 1s)
  _ = service.renew(1, 1050ms, true, 1050ms)
  expect service.renew(0, 2s, true, 2s) == :granted(view_of(1, [0, 1]), 2100ms)
}

test "a newcomer's first request admits it in a new epoch, whoever asked first" {
  var service = Membership(2, 100ms)
  expect service.renew(3, 10ms, false, 11ms) == :granted(view_of(1, [0, 1, 3]), 110ms)
  expect service.renew(3, 20ms, false, 21ms) == :granted(view_of(1, [0, 1, 3]), 120ms)
  expect service.renew(2, 5ms, false, 22ms) == :granted(view_of(2, [0, 1, 2, 3]), 105ms)
}

test "a newcomer pushes nobody out, and starts no extra time, until it has caught up" {
  var service = Membership(1, 100ms)
  expect service.renew(1, 1s, false, 1s) == :granted(view_of(1, [0, 1]), 1100ms)
  expect service.renew(1, 2s, false, 2s) == :granted(view_of(1, [0, 1]), 2100ms)
  expect service.renew(1, 3s, true, 3s) == :granted(view_of(1, [0, 1]), 3100ms)
  expect service.renew(1, 3100ms, true, 3100ms) == :granted(view_of(2, [1]), 3200ms)
}

test "a newcomer that was removed stays out, however late its first request comes again" {
  var service = Membership(1, 100ms)
  _ = service.renew(1, 0ms, false, 1ms)
  _ = service.renew(0, 50ms, true, 51ms)
  expect service.renew(0, 100ms, true, 101ms) == :granted(view_of(2, [0]), 200ms)
  expect service.renew(1, 0ms, false, 102ms) == :removed
}
