import ./identifier { Identifier }

// The session runs for `before` up to the handover, and for `after` from then on.
fn share_of(amount: Money, before: Duration, after: Duration) -> Money {
  identifier = Identifier.read("tag:T1") else panic("that's a tag")
  handover = Moment.epoch()
  session = Event { identifier, starts_at: handover - before, ends_at: handover + after }
  later_share(amount, session, handover)
}

test "the later share goes by time, and is rounded toward zero" {
  expect share_of(20, 30m, 10m) == 5
  expect share_of(10, 20m, 10m) == 3.33
  expect share_of(5, 20m, 10m) == 1.66
  expect share_of(-5, 20m, 10m) == -1.66
  expect share_of(0.01, 1h, 1h) == 0
  expect share_of(0, 1h, 1h) == 0
}

test "the largest amount can be shared over the longest time, to the microsecond" {
  ages = 24h * 365 * 10_000
  expect share_of(1_000_000, 1us, ages) == 999_999.99
  expect share_of(1_000_000, ages, 1us) == 0
}
