// Whose toll was it? These rules take the facts and give an answer, and use no database.
import ./cars { Fitting }
import ./holds { Hold }
import ./identifier { Identifier }
import ./rentals { Rental }

// What a line is for. One that came with no end, as a toll usually does, ends as it starts.
pub data Event { identifier: Identifier, starts_at: Moment, ends_at: Moment }
  where starts_at <= ends_at

pub type Verdict = charge(Rental) | hold(Hold)

// The moment of a handover belongs to whoever takes the car. `until` is none if it hasn't come.
fn Event.is_within(self, since: Moment, until: Moment?) -> Bool {
  end = until else return since <= @starts_at
  since <= @starts_at and @starts_at < end and @ends_at <= end
}

fn Event.is_near(self, change: Moment?, margin: Duration) -> Bool {
  moment = change else return false
  @starts_at - moment <= margin and moment - @ends_at <= margin
}

// Says whether a rental's driver may be charged for an event at all, even by a clerk.
pub fn may_charge(rental: Rental, fitting: Fitting, event: Event) -> Bool {
  claim result == is_within_signed_rental(event, fitting, rental)

  is_signed = rental.pickup_signed_at is not none and rental.canceled_at is none
  is_same_car = fitting.identifier == event.identifier and fitting.car_id == rental.car_id
  is_signed
    and is_same_car
    and rental.returned_at is not none
    and event.is_within(fitting.fitted_at, fitting.removed_at)
    and event.is_within(rental.picked_up_at, rental.returned_at)
}

// Decides whether an event can be charged without a clerk. `fitting` says which car had its plate
// or tag when it began, and `rentals` has every rental of that car that comes within `margin` of
// it.
pub fn judge(event: Event, fitting: Fitting?, rentals: [Rental], margin: Duration) -> Verdict {
  // Whoever is charged signed both sheets, and the event was well clear of every handover.
  claim if result is :charge(rental) {
    rentals.has(rental)
      and fitting is some(fitted)
      and is_beyond_doubt(event, fitted, rental, margin)
  }

  claim if result is :charge(_) {
    every other in rentals { is_clear_of_handovers(event, other, margin) }
  }

  // A line that's beyond doubt isn't left for a clerk.
  claim if fitting is some(fitted)
      and (any rental in rentals { is_beyond_doubt(event, fitted, rental, margin) })
      and (every rental in rentals { is_clear_of_handovers(event, rental, margin) }) {
    result is :charge(_)
  }

  claim if result is :hold(reason) and are_about(event, fitting, rentals) and margin >= 0s {
    is_true_reason(reason, event, fitting, rentals, margin)
  }

  fitted = fitting else return :hold(:unknown_identifier)
  if event.is_near(fitted.fitted_at, margin) or event.is_near(fitted.removed_at, margin) {
    return :hold(:near_fitting_change)
  }

  if rentals.any(rental => {
    event.is_near(rental.picked_up_at, margin) or event.is_near(rental.returned_at, margin)
  }) {
    return :hold(:near_handover)
  }

  for rental in rentals {
    if may_charge(rental, fitted, event) and rental.return_signed_at is not none {
      return :charge(rental)
    }
  }

  :hold(missing_paperwork(event, rentals))
}

fn missing_paperwork(event: Event, rentals: [Rental]) -> Hold {
  rental = rentals.first_where(each => event.is_within(each.picked_up_at, each.returned_at))
    else return :no_rental
  if rental.pickup_signed_at is none { return :unsigned_pickup }
  if rental.returned_at is none { :not_returned } else { :unsigned_return }
}

// ## What the claims mean
// These are written from the spec, and share nothing with the code above.

pub spec fn is_within_signed_rental(event: Event, fitting: Fitting, rental: Rental) -> Bool {
  returned_at = rental.returned_at else return false
  if rental.pickup_signed_at is none or rental.canceled_at is not none { return false }
  if fitting.identifier != event.identifier or fitting.car_id != rental.car_id { return false }
  if event.starts_at < rental.picked_up_at or event.starts_at < fitting.fitted_at { return false }
  if event.starts_at >= returned_at or event.ends_at > returned_at { return false }
  removed_at = fitting.removed_at else return true
  event.starts_at < removed_at and event.ends_at <= removed_at
}

spec fn is_clear_of(event: Event, change: Moment?, margin: Duration) -> Bool {
  moment = change else return true
  event.starts_at - moment > margin or moment - event.ends_at > margin
}

pub spec fn is_clear_of_handovers(event: Event, rental: Rental, margin: Duration) -> Bool {
  is_clear_of(event, rental.picked_up_at, margin) and is_clear_of(event, rental.returned_at, margin)
}

pub spec fn is_beyond_doubt(
  event: Event,
  fitting: Fitting,
  rental: Rental,
  margin: Duration,
) -> Bool {
  is_within_signed_rental(event, fitting, rental)
    and rental.return_signed_at is not none
    and is_clear_of_handovers(event, rental, margin)
    and is_clear_of(event, fitting.fitted_at, margin)
    and is_clear_of(event, fitting.removed_at, margin)
}

// The fitting is the one in force when the event began, and the rentals are its car's.
pub spec fn are_about(event: Event, fitting: Fitting?, rentals: [Rental]) -> Bool {
  fitted = fitting else return true
  fitted.identifier == event.identifier
    and fitted.fitted_at <= event.starts_at
    and (if fitted.removed_at is some(removed_at) { event.starts_at < removed_at })
    and every rental in rentals {
      rental.car_id == fitted.car_id and rental.canceled_at is none
    }
}

// The driver had the car for at least a moment of the event.
spec fn overlaps(rental: Rental, event: Event) -> Bool {
  rental.picked_up_at <= event.ends_at
    and if rental.returned_at is some(returned_at) { event.starts_at < returned_at }
}

// What each hold tells a clerk, as README.md's table has it.
pub spec fn is_true_reason(
  reason: Hold,
  event: Event,
  fitting: Fitting?,
  rentals: [Rental],
  margin: Duration,
) -> Bool {
  fitted = fitting else return reason == :unknown_identifier
  match reason {
    :near_fitting_change => not is_clear_of(event, fitted.fitted_at, margin)
      or not is_clear_of(event, fitted.removed_at, margin)
    :near_handover => any rental in rentals { not is_clear_of_handovers(event, rental, margin) }
    :no_rental => every rental in rentals { not overlaps(rental, event) }
    :unsigned_pickup => any rental in rentals {
      overlaps(rental, event) and rental.pickup_signed_at is none
    }
    :not_returned => any rental in rentals {
      overlaps(rental, event) and rental.returned_at is none
    }
    :unsigned_return => any rental in rentals {
      is_within_signed_rental(event, fitted, rental) and rental.return_signed_at is none
    }
    :unknown_identifier | :duplicate | :approval_ended | :unknown_end => false
    :unknown_charge | :other_identifier | :exceeds_charge => false
  }
}

// Two drivers can never both be answerable for one event, even at the very moment of a handover.
pub proof fn only_one_driver_is_answerable(
  event: Event,
  fitting: Fitting,
  day: Rental,
  night: Rental,
) {
  require day.returned_at is some(handover) and handover <= night.picked_up_at
  claim not (may_charge(day, fitting, event) and may_charge(night, fitting, event))
}

// If the issuer's clock is wrong by up to the margin, a driver who was charged without a clerk
// still had the car, and the car still had the plate or the tag.
pub proof fn a_wrong_clock_charges_no_other_driver(
  event: Event,
  fitting: Fitting,
  rentals: [Rental],
  margin: Duration,
  actual: Moment,
) {
  require event.starts_at - actual <= margin and actual - event.ends_at <= margin
  claim if judge(event, fitting, rentals, margin) is :charge(rental) {
    rental.returned_at is some(returned_at) and rental.picked_up_at < actual < returned_at
  }

  claim if judge(event, fitting, rentals, margin) is :charge(_) {
    fitting.fitted_at < actual and if fitting.removed_at is some(removed_at) { actual < removed_at }
  }
}
