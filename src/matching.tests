import server/row_ids { Id }

fn minute(n: Int) -> Moment { Moment.epoch() + 1m * n }

fn plate() -> Identifier { Identifier.read("plate:AB123") else panic("that's a plate") }

fn during(first: Int, last: Int) -> Event {
  Event { identifier: plate(), starts_at: minute(first), ends_at: minute(last) }
}

fn fitted() -> Fitting {
  Fitting { id: Id(1), car_id: Id(1), identifier: plate(), fitted_at: minute(0), removed_at: none }
}

fn signed(id: Int, since: Int, until: Int) -> Rental {
  Rental {
    id: Id(id),
    car_id: Id(1),
    driver_id: Id(id),
    picked_up_at: minute(since),
    pickup_signed_at: minute(since),
    returned_at: minute(until),
    return_signed_at: minute(until),
    canceled_at: none,
  }
}

fn day() -> Rental { signed(1, 100, 200) }
fn night() -> Rental { signed(2, 200, 300) }

fn verdict(first: Int, last: Int) -> Verdict {
  judge(during(first, last), fitted(), [night(), day()], 15m)
}

test "an event goes to the rental around it, unless it's within the margin of a handover" {
  expect verdict(116, 184) == :charge(day())
  expect verdict(216, 216) == :charge(night())
  near = each(85, 115, 185, 200, 215, 315)
  expect verdict(near, near) == :hold(:near_handover)
  expect verdict(150, 250) == :hold(:near_handover)
  expect verdict(316, 316) == :hold(:no_rental)
}

test "an event waits while its paperwork is missing" {
  toll = during(150, 150)
  unsigned_return = Rental { ..day(), return_signed_at: none }
  open = Rental { ..unsigned_return, returned_at: none }
  unsigned = Rental { ..unsigned_return, pickup_signed_at: none }
  expect judge(toll, fitted(), [unsigned_return], 15m) == :hold(:unsigned_return)
  expect judge(toll, fitted(), [open], 15m) == :hold(:not_returned)
  expect judge(toll, fitted(), [unsigned], 15m) == :hold(:unsigned_pickup)
  expect judge(toll, none, [], 15m) == :hold(:unknown_identifier)

  moved = Fitting { ..fitted(), removed_at: minute(160) }
  expect judge(toll, moved, [day()], 15m) == :hold(:near_fitting_change)
}

test "the moment of a handover is the next driver's, and a session across it is nobody's" {
  expect not may_charge(day(), fitted(), during(200, 200))
  expect may_charge(night(), fitted(), during(200, 200))
  expect may_charge(day(), fitted(), during(100, 200))
  expect not may_charge(each(day(), night()), fitted(), during(199, 201))
}
