// Where a line stands, and what a change in that puts on drivers' bills.
import json { Json }
import sql { Row }
import server/row_ids { Id }
import ./access { Accounts, Lines, Rentals }
import ./holds { Hold }
import ./lines { Amount, Money }
import ./rentals { Rental }

pub type Status = pending | passed_on | disputed | absorbed
pub Status is Json
pub Status is Row

// A line has one status, even if it's shared. `rental_id` and `driver_id` are then the earlier
// ones.
pub data Standing {
  status: Status,
  hold: Hold? = none,
  rental_id: Id<Rentals>? = none,
  driver_id: Id<Accounts>? = none,
  duplicate_of: Id<Lines>? = none,
  // A clerk's approval of it has ended, so it waits for another, whatever else holds it.
  has_approval_ended: Bool = false,

  // These are for a shared line.
  later_rental_id: Id<Rentals>? = none,
  later_driver_id: Id<Accounts>? = none,
  later_amount: Money? = none,
  handover_at: Moment? = none,
}
  where (hold is not none) == (status == :pending)
    and (driver_id is not none) == (status is :passed_on | :disputed)
    and (rental_id is not none) == (driver_id is not none)
    and (status == :pending or not has_approval_ended)
    and (later_rental_id is none or rental_id is not none)
    and (later_driver_id is none) == (later_rental_id is none)
    and (later_amount is none) == (later_rental_id is none)
    and (handover_at is none) == (later_rental_id is none)

pub Standing is Row { has_approval_ended as "needs_clerk" }

pub fn pending(hold: Hold) -> Standing { Standing { status: :pending, hold } }

pub fn approval_ended() -> Standing {
  Standing { status: :pending, hold: :approval_ended, has_approval_ended: true }
}

pub fn absorbed() -> Standing { Standing { status: :absorbed } }

pub fn passed_on(rental: Rental) -> Standing {
  Standing { status: :passed_on, rental_id: rental.id, driver_id: rental.driver_id }
}

pub fn shared(earlier: Rental, later: Rental, later_amount: Money) -> Standing {
  Standing {
    ..passed_on(earlier),
    later_rental_id: later.id,
    later_driver_id: later.driver_id,
    later_amount,
    handover_at: later.picked_up_at,
  }
}

pub fn Standing.is_shared(self) -> Bool { @later_rental_id is not none }

pub data Share is Json { rental_id: Id<Rentals>, driver_id: Id<Accounts>, amount: Money }

// Returns whose a line of this amount is, earlier first. If it isn't shared, one share is all of
// it.
pub fn Standing.shares(self, amount: Amount) -> List<Share> {
  earlier = Share {
    rental_id: @rental_id else return [],
    driver_id: @driver_id else return [],
    amount,
  }

  later = @later_share() else return [earlier]
  [Share { ..earlier, amount: amount - later.amount }, later]
}

fn Standing.later_share(self) -> Share? {
  Share {
    rental_id: try @later_rental_id,
    driver_id: try @later_driver_id,
    amount: try @later_amount,
  }
}

// An amount on a driver's bill. One that's negative is a credit.
pub data Posting { driver_id: Id<Accounts>, amount: Money }

fn Standing.on_bills(self, amount: Amount) -> List<Posting> {
  if @status != :passed_on { return [] }
  @shares(amount).map(share => Posting { driver_id: share.driver_id, amount: share.amount })
}

// Returns what has to go on the bills when a line of this amount moves.
pub fn postings(amount: Amount, before: Standing, after: Standing) -> List<Posting> {
  claim every driver: Id<Accounts> {
    billed_to(driver, result) == owed_by(driver, amount, after) - owed_by(driver, amount, before)
  }

  // However it's shared, the bills hold exactly all of a line or none of it.
  claim result.sum(posting => posting.amount.units)
    == recovered(amount, after) - recovered(amount, before)

  // Nobody sees a part of a line that isn't shared, and one that stays where it is isn't billed
  // again.
  claim if not before.is_shared() and not after.is_shared() {
    every posting in result { posting.amount == amount or posting.amount == -amount }
  }

  claim if before == after { result.is_empty() }

  (credited, billed) = (before.on_bills(amount), after.on_bills(amount))
  if credited == billed { return [] }
  credited.map(posting => Posting { ..posting, amount: -posting.amount }) + billed
}

// In cents. A driver owes all of a line that's passed on to them, or their shares of it if it's
// shared, and nothing of any other.
spec fn owed_by(driver: Id<Accounts>, amount: Amount, standing: Standing) -> Int {
  if standing.status != :passed_on { return 0 }
  later = if standing.later_amount is some(share) { share.units } else { 0 }
  (if standing.driver_id == driver { amount.units - later } else { 0 })
    + (if standing.later_driver_id == driver { later } else { 0 })
}

spec fn recovered(amount: Amount, standing: Standing) -> Int {
  if standing.status == :passed_on { amount.units } else { 0 }
}

spec fn billed_to(driver: Id<Accounts>, posted: [Posting]) -> Int {
  posted.sum(posting => if posting.driver_id == driver { posting.amount.units } else { 0 })
}
