// Where a line stands, and what a change in that puts on drivers' bills.
import json { Json }
import sql { Row }
import server/row_ids { Id }
import ./access { Accounts, Lines, Rentals }
import ./lines { Amount }
import ./matching { Hold }
import ./rentals { Rental }

pub type Status = pending | passed_on | disputed | absorbed
pub Status is Json
pub Status is Row

// This is about the whole of a line, which is never split.
pub data Standing {
  status: Status,
  hold: Hold? = none,
  rental_id: Id<Rentals>? = none,
  driver_id: Id<Accounts>? = none,
  duplicate_of: Id<Lines>? = none,
  needs_clerk: Bool = false,  // Its approval has ended, so only a clerk may pass it on again.
}
  where (hold is not none) == (status == :pending)
    and (driver_id is not none) == (status is :passed_on | :disputed)
    and (rental_id is not none) == (driver_id is not none)
    and (status == :pending or not needs_clerk)

pub Standing is Row

pub fn pending(hold: Hold) -> Standing { Standing { status: :pending, hold } }

pub fn approval_ended() -> Standing {
  Standing { status: :pending, hold: :approval_ended, needs_clerk: true }
}

pub fn absorbed() -> Standing { Standing { status: :absorbed } }

pub fn passed_on(rental: Rental) -> Standing {
  Standing { status: :passed_on, rental_id: rental.id, driver_id: rental.driver_id }
}

fn Standing.payer(self) -> Id<Accounts>? {
  if @status == :passed_on { @driver_id } else { none }
}

// An amount on a driver's bill. One that's negative is a credit.
pub data Posting { driver_id: Id<Accounts>, amount: Amount }

// Returns what has to go on the bills when a line of this amount moves.
pub fn postings(amount: Amount, before: Standing, after: Standing) -> List<Posting> {
  claim every driver: Id<Accounts> {
    billed_to(driver, result) == owed_by(driver, amount, after) - owed_by(driver, amount, before)
  }

  // Nobody sees a part of a line, and a line that stays where it is isn't billed again.
  claim every posting in result { posting.amount == amount or posting.amount == -amount }
  claim if before == after { result.is_empty() }

  var posted = List<Posting>()
  if before.payer() == after.payer() { return posted }
  if before.payer() is some(driver_id) { posted.push(Posting { driver_id, amount: -amount }) }
  if after.payer() is some(driver_id) { posted.push(Posting { driver_id, amount }) }
  posted
}

// In cents. A driver owes all of a line that's passed on to them, and nothing of any other.
spec fn owed_by(driver: Id<Accounts>, amount: Amount, standing: Standing) -> Int {
  if standing.status == :passed_on and standing.driver_id == driver { amount.units } else { 0 }
}

spec fn billed_to(driver: Id<Accounts>, posted: [Posting]) -> Int {
  posted.sum(posting => if posting.driver_id == driver { posting.amount.units } else { 0 })
}
