test "each driver is billed their share, and credited it when the line moves" {
  standing = Standing {
    status: :passed_on,
    rental_id: Id(1),
    driver_id: Id(1),
    later_rental_id: Id(2),
    later_driver_id: Id(2),
    later_amount: 3.33,
    handover_at: Moment.epoch(),
  }

  expect postings(10, pending(:near_handover), standing)
    == [Posting { driver_id: Id(1), amount: 6.67 }, Posting { driver_id: Id(2), amount: 3.33 }]
  expect postings(10, standing, Standing { ..standing, status: :disputed })
    == [Posting { driver_id: Id(1), amount: -6.67 }, Posting { driver_id: Id(2), amount: -3.33 }]
}
