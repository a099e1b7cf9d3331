// A session that runs across a handover may be shared between its two rentals, by time. These rules
// use no database.
import ./cars { Fitting }
import ./lines { Line, Money }
import ./matching { Event }
import ./rentals { Rental }

// Says whether a clerk may share a line between two rentals.
pub fn may_share(line: Line, fitting: Fitting, earlier: Rental, later: Rental) -> Bool {
  claim result == is_shareable(line, fitting, earlier, later)

  (session, handover) = (line.event(), later.picked_up_at)
  if line.is_refund() or line.details.kind == :toll { return false }
  earlier.returned_at == handover
    and session.starts_at < handover < session.ends_at
    and matching.may_charge(earlier, fitting, Event { ..session, ends_at: handover })
    and matching.may_charge(later, fitting, Event { ..session, starts_at: handover })
}

// Returns the later rental's share of an amount. The earlier rental has the rest.
pub fn later_share(amount: Money, session: Event, handover: Moment) -> Money {
  require session.starts_at < handover < session.ends_at
  claim is_later_share(result.units, amount.units, session, handover)

  (its_time, whole_time) = (session.ends_at - handover, session.ends_at - session.starts_at)
  amount.mul_div(its_time.micros(), whole_time.micros(), :down)
    else panic("a share is no larger than the whole")
}

// ## What the claims mean
// These are written from README.md, and share nothing with the code above.

pub spec fn is_shareable(line: Line, fitting: Fitting, earlier: Rental, later: Rental) -> Bool {
  (starts_at, ends_at) = (line.details.starts_at, line.details.ends_at)
  handover = earlier.returned_at else return false
  last_return = later.returned_at else return false
  line.details.amount >= 0
    and line.details.kind is :parking | :charging
    and is_signed_for(earlier, fitting)
    and is_signed_for(later, fitting)
    and later.picked_up_at == handover
    and earlier.picked_up_at <= starts_at < handover < ends_at <= last_return
    and fitting.identifier == line.details.identifier
    and fitting.fitted_at <= starts_at
    and if fitting.removed_at is some(removed_at) { ends_at <= removed_at }
}

spec fn is_signed_for(rental: Rental, fitting: Fitting) -> Bool {
  rental.car_id == fitting.car_id
    and rental.pickup_signed_at is not none
    and rental.canceled_at is none
}

// In cents, it's the amount times the fraction of the time that follows the handover, rounded
// toward zero.
pub spec fn is_later_share(share: Int, amount: Int, session: Event, handover: Moment) -> Bool {
  whole_time = (session.ends_at - session.starts_at).micros()
  exact = amount * (session.ends_at - handover).micros()
  if amount >= 0 {
    share * whole_time <= exact < (share + 1) * whole_time
  } else {
    (share - 1) * whole_time < exact <= share * whole_time
  }
}

// Each moment of a shared session is one that a driver could have been charged for alone: the
// earlier driver if it's before the handover, and otherwise the later one.
pub proof fn each_driver_had_the_car(
  line: Line,
  fitting: Fitting,
  earlier: Rental,
  later: Rental,
  moment: Moment,
) {
  spec instant = Event { identifier: line.details.identifier, starts_at: moment, ends_at: moment }
  spec payer = if moment < later.picked_up_at { earlier } else { later }

  require line.details.starts_at <= moment < line.details.ends_at

  claim if may_share(line, fitting, earlier, later) {
    matching.is_within_signed_rental(instant, fitting, payer)
  }
}

// The earlier driver pays less than a cent over what their own time comes to, and the later one
// nothing over. Neither is paid for having had the car.
pub proof fn nobody_pays_for_the_other(amount: Money, session: Event, handover: Moment) {
  spec later = later_share(amount, session, handover).units
  spec whole_time = (session.ends_at - session.starts_at).micros()

  require amount >= 0 and session.starts_at < handover < session.ends_at

  claim 0 <= later <= amount.units
  claim later * whole_time <= amount.units * (session.ends_at - handover).micros()
  claim (amount.units - later - 1) * whole_time
    < amount.units * (handover - session.starts_at).micros()
}
