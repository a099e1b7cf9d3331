import server/row_ids { Id }
import ./identifier { Identifier }
import ./ledger { Posting, Standing }
import ./lines { Amount, Details }
import ./refunds { Refundable }

fn tag() -> Identifier { Identifier.read("tag:T1") else panic("that's a tag") }

// The session runs for `before` up to the handover, and for `after` from then on.
fn share_of(amount: Money, before: Duration, after: Duration) -> Money {
  handover = Moment.epoch()
  session = Event { identifier: tag(), starts_at: handover - before, ends_at: handover + after }
  later_share(amount, session, handover)
}

test "the later share goes by time, and is rounded toward zero" {
  expect share_of(20, 30m, 10m) == 5
  expect share_of(10, 20m, 10m) == 3.33
  expect share_of(5, 20m, 10m) == 1.66
  expect share_of(-5, 20m, 10m) == -1.66
  expect share_of(0.01, 1h, 1h) == 0
  expect share_of(0, 1h, 1h) == 0
}

test "the largest amount can be shared over the longest time, to the microsecond" {
  ages = 24h * 365 * 10_000
  expect share_of(1_000_000, 1us, ages) == 999_999.99
  expect share_of(1_000_000, ages, 1us) == 0
}

// ## Bills and refunds

// Driver 1 had the car for the first 20 minutes of it, and driver 2 for the last 10.
fn shared_parking(amount: Amount) -> Line {
  handover = Moment.epoch()
  details = Details {
    issuer: "DEPOT",
    reference: "c",
    kind: :parking,
    identifier: tag(),
    place: "Depot",
    starts_at: handover - 20m,
    ends_at: handover + 10m,
    amount,
    refund_of: none,
  }

  standing = Standing {
    status: :passed_on,
    rental_id: Id(1),
    driver_id: Id(1),
    later_rental_id: Id(2),
    later_driver_id: Id(2),
    later_amount: share_of(amount, 20m, 10m),
    handover_at: handover,
  }

  Line {
    id: Id(1),
    statement: "February",
    details,
    standing,
    charge_id: none,
    is_end_unknown: false,
  }
}

fn amounts(line: Line) -> List<Money> {
  line.standing.shares(line.details.amount).map(share => share.amount)
}

test "each driver is billed their share, and credited it when the line moves" {
  standing = shared_parking(10).standing
  expect ledger.postings(10, ledger.pending(:near_handover), standing)
    == [Posting { driver_id: Id(1), amount: 6.67 }, Posting { driver_id: Id(2), amount: 3.33 }]
  expect ledger.postings(10, standing, Standing { ..standing, status: :disputed })
    == [Posting { driver_id: Id(1), amount: -6.67 }, Posting { driver_id: Id(2), amount: -3.33 }]
}

test "refunds leave each driver with their share of what's left, even below zero" (
  sizes: List<u8>,
) {
  charge = shared_parking(3)
  var rest = Refundable { charge, amount_left: 3 }, borne = amounts(charge)
  for size in sizes {
    amount: Amount = Money.units(-1 - Int(size))
    details = Details { ..charge.details, amount }
    parts = amounts(refunds.linked(Line { ..charge, details, standing: ledger.absorbed() }, rest))
    expect parts.all(part => part <= 0)
    borne = [borne[0] + parts[0], borne[1] + parts[1]]
    rest.amount_left += amount
    third = Money.units(rest.amount_left.units / 3)
    expect borne == [rest.amount_left - third, third]
  }
}
