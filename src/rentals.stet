// A rental has two handover sheets, for the pick-up and the return. A clerk writes each, and the
// driver signs it. A signed sheet can't be changed, so a wrong rental is canceled and entered
// again.
import error
import json { Json }
import sql { Row }
import server/db { Page, Tx }
import server/http { Created }
import server/owned
import server/row
import server/row_ids { Id }
import server/verbs { Verbs }
import ./access { Accounts, Cars, ClerkInTurn, Rentals, User, UserInTurn }
import ./accounts { Account }
import ./cars { Car }
import ./paperwork { Period }
import ./settlement/rematching
import ./times { Time }

pub fn add_routes(edit router: http.Router<Text>) {
  router.read("GET /rentals", list_rentals)
  router.query("GET /rentals/:id", show_rental)
  router.with(paperwork.limits, group => {
    group.change("POST /rentals", add_rental)
    group.change("PUT /rentals/:id/return", record_return)
    group.change("POST /rentals/:id/pickup/signature", sign_pickup)
    group.change("POST /rentals/:id/return/signature", sign_return)
    group.change("POST /rentals/:id/cancel", cancel)
  })
}

// The driver had the car from `picked_up_at` until just before `returned_at`.
pub data Rental is Json, Row {
  id: Id<Rentals>,
  car_id: Id<Cars>,
  driver_id: Id<Accounts>,
  picked_up_at: Moment,
  pickup_signed_at: Moment?,
  returned_at: Moment?,
  return_signed_at: Moment?,
  canceled_at: Moment?,
}

// How far a clerk's watch may be ahead of the server's clock.
const clock_slack = 5m

// A sheet records a handover that has happened, so nobody signs for time that's still to come.
fn check_has_happened(handover: Moment) {
  error.check(handover <= Clock.now() + clock_slack, "That time is in the future.", "bad_time")
}

fn check_return(picked_up_at: Moment, returned_at: Moment) {
  error.check(picked_up_at < returned_at, "The return has to follow the pick-up.", "bad_time")
  check_has_happened(returned_at)
}

data NewRental is Json {
  car_id: Id<Cars>,
  driver_id: Id<Accounts>,
  picked_up_at: Time,
  returned_at: Time? = none,
}

fn add_rental(turn: ClerkInTurn, edit tx: Tx, new: NewRental) -> Created<Rental> {
  car = error.found(tx.find<Car>(access.cars(turn.clerk), new.car_id))
  driver = error.found(tx.find<Account>(access.accounts(turn.clerk), new.driver_id))
  error.check(driver.role == :driver, "That account isn't a driver's.", "not_a_driver")
  check_has_happened(new.picked_up_at)
  if new.returned_at is some(returned_at) { check_return(new.picked_up_at, returned_at) }

  rental = row.required(tx.execute_one<Rental>("""
    insert into {access.rentals(turn)} (car_id, driver_id, picked_up_at, returned_at)
    values ({car.id}, {driver.id}, {new.picked_up_at}, {new.returned_at}) returning *
    """))

  period = Period { since: rental.picked_up_at, until: rental.returned_at }
  rematching.rental_changed(edit tx, rental, period)
  Created(rental)
}

data Filter is http.Query { car_id: Int? = none, driver_id: Int? = none, unsigned: Bool = false }

fn list_rentals(user: User, filter: Filter, paging: owned.Wanted<200>) -> Page<Rental> {
  claim if succeeds {
    every rental in result.items { access.may_see(user, rental.driver_id) }
  }

  var rows = access.rentals_seen_by(user)
  if filter.car_id is some(id) { rows = rows.where("car_id = {id}") }
  if filter.driver_id is some(id) { rows = rows.where("driver_id = {id}") }
  if filter.unsigned {
    rows = rows.where("""
      canceled_at is null
      and (pickup_signed_at is null or (returned_at is not null and return_signed_at is null))
      """)
  }

  page = db.page<Rental>(rows, "id desc", paging.page())
  for rental in page.items { access.check_may_see(user, rental.driver_id) }
  page
}

fn show_rental(user: User, edit tx: Tx, id: Id<Rentals>) -> Rental {
  claim if succeeds { access.may_see(user, result.driver_id) }

  rental = error.found(tx.find<Rental>(access.rentals_seen_by(user), id))
  access.check_may_see(user, rental.driver_id)
  rental
}

// These claims are proved for each `change` that a handler passes, so they cover any new one too.
fn changed(
  before: Rental,
  by: Id<Accounts>,
  change: fn(edit Rental, Id<Accounts>) fails error.Error,
) -> Rental {
  // Nobody signs for a driver.
  claim if succeeds and by != before.driver_id {
    result.pickup_signed_at == before.pickup_signed_at
      and result.return_signed_at == before.return_signed_at
  }

  // What they've signed for stays as it was.
  claim if succeeds {
    result.id == before.id
      and result.car_id == before.car_id
      and result.driver_id == before.driver_id
      and result.picked_up_at == before.picked_up_at
      and (result.return_signed_at is none or result.returned_at == before.returned_at)
  }

  var after = before
  change(edit after, by)
  after
}

// Every change to a rental goes through here.
fn change_rental(
  edit tx: Tx,
  rows: access.Table<Rentals>,
  id: Id<Rentals>,
  by: Id<Accounts>,
  change: fn(edit Rental, Id<Accounts>) fails error.Error,
) -> Rental {
  before = error.found(tx.find<Rental>(rows, id))
  if before.canceled_at is not none { fail error.conflict("It has been canceled.", "canceled") }

  after = changed(before, by, change)
  if after == before { return after }

  tx.save(rows, before, after)
  new_return = if after.returned_at == before.returned_at { none } else { after.returned_at }
  until = paperwork.later_end(before.returned_at, after.returned_at)
  rematching.rental_changed(edit tx, after, Period { since: after.picked_up_at, until }, new_return)
  after
}

// The time on a sheet. A driver sends it too, to say which time they're signing for.
data Sheet is Json { at: Time }

fn record_return(turn: ClerkInTurn, edit tx: Tx, id: Id<Rentals>, sheet: Sheet) -> Rental {
  clerk = access.account_of_clerk(turn.clerk)
  change_rental(edit tx, access.rentals(turn), id, clerk, (rental, _) => {
    if rental.return_signed_at is not none and rental.returned_at != sheet.at {
      fail error.conflict("The driver has signed the return sheet.", "already_signed")
    }

    check_return(rental.picked_up_at, sheet.at)
    rental.returned_at = sheet.at
  })
}

// `rentals_to_sign` only finds their own, but a proof can't see what a statement does.
fn check_is_driver(rental: Rental, signer: Id<Accounts>) {
  if signer != rental.driver_id { fail error.not_found() }
}

fn check_sheet_says(written: Moment?, sheet: Sheet) {
  if written != sheet.at {
    fail error.conflict("The sheet doesn't have that time.", "wrong_time")
  }
}

fn sign_pickup(turn: UserInTurn, edit tx: Tx, id: Id<Rentals>, sheet: Sheet) -> Rental {
  caller = access.account_of(turn.user)
  change_rental(edit tx, access.rentals_to_sign(turn), id, caller, (rental, signer) => {
    check_is_driver(rental, signer)
    check_sheet_says(rental.picked_up_at, sheet)
    rental.pickup_signed_at = rental.pickup_signed_at else Clock.now()
  })
}

fn sign_return(turn: UserInTurn, edit tx: Tx, id: Id<Rentals>, sheet: Sheet) -> Rental {
  caller = access.account_of(turn.user)
  change_rental(edit tx, access.rentals_to_sign(turn), id, caller, (rental, signer) => {
    check_is_driver(rental, signer)
    if rental.pickup_signed_at is none {
      fail error.conflict("Sign the pick-up sheet first.", "unsigned_pickup")
    }

    check_sheet_says(rental.returned_at, sheet)
    rental.return_signed_at = rental.return_signed_at else Clock.now()
  })
}

fn cancel(turn: ClerkInTurn, edit tx: Tx, id: Id<Rentals>) -> Rental {
  clerk = access.account_of_clerk(turn.clerk)
  change_rental(edit tx, access.rentals(turn), id, clerk, (rental, _) => {
    rental.canceled_at = Clock.now()
  })
}
