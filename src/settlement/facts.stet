// Finds what the rules in decide.stet need to know about a charge. It changes nothing.
import error
import sql
import server/db { Tx }
import ../access { Lines }
import ../cars { Fitting }
import ../decide { Facts }
import ../ledger { Standing }
import ../lines { Line }
import ../matching { Event }
import ../policy
import ../rentals { Rental }
import ../sharing
import ./nearby

fn fitting_at(edit tx: Tx, event: Event) -> Fitting? {
  tx.one<Fitting>("""
    select * from {access.every_fitting()}
    where identifier = {event.identifier}
      and tstzrange(fitted_at, removed_at) @> {event.starts_at}::timestamptz
    """)
}

// Returns the car's rentals that come within the margin of an event.
fn rentals_near(edit tx: Tx, fitting: Fitting, event: Event) -> List<Rental> {
  margin = policy.current().handover_margin

  // A rental's range leaves out its end, so this looks a little further back.
  (since, until) = (event.starts_at - margin - 1s, event.ends_at + margin)
  tx.all<Rental>("""
    select * from {access.every_rental()}
    where car_id = {fitting.car_id} and canceled_at is null
      and tstzrange(picked_up_at, returned_at) && tstzrange({since}, {until}, '[]')
    order by picked_up_at
    """)
}

pub fn about(edit tx: Tx, charge: Line) -> Facts {
  fitting = fitting_at(edit tx, charge.event()) else return Facts {}
  neighbors = nearby.neighbors_of(edit tx, fitting.car_id, charge)
  Facts { fitting, rentals: rentals_near(edit tx, fitting, charge.event()), neighbors }
}

// ## Lines that could be shared

pub fn offer_to_share(edit tx: Tx, line: Line) -> Standing? {
  decide.offer_to_share(line, about(edit tx, line), policy.current())
}

// Leaves out the lines whose paperwork rules out sharing, so that their facts needn't be found.
pub fn across_a_handover(among: sql.Rows<Lines>) -> sql.Rows<Lines> {
  among.where("""
    amount >= 0 and kind <> 'toll' and exists (
      select 1 from {access.every_fitting()} fitted
      join {access.every_rental()} earlier on earlier.car_id = fitted.car_id
      join {access.every_rental()} later on later.car_id = fitted.car_id
      where fitted.identifier = line.identifier
        and tstzrange(fitted.fitted_at, fitted.removed_at) @> tstzrange(line.starts_at, line.ends_at)
        and earlier.canceled_at is null and earlier.pickup_signed_at is not null
        and tstzrange(earlier.picked_up_at, earlier.returned_at) @> line.starts_at
        and later.canceled_at is null and later.pickup_signed_at is not null
        and tstzrange(later.picked_up_at, later.returned_at) @> earlier.returned_at
        and earlier.returned_at < line.ends_at and line.ends_at <= later.returned_at)
    """)
}

// ## Lines that have been passed on

// A clerk approves a line under a rental by passing it on, sharing it or rejecting its dispute.
internal data PassedOn is sql.Row { charge: Line, is_approved: Bool }

internal fn passed_on_among(edit tx: Tx, affected: sql.Rows<Lines>) -> List<PassedOn> {
  tx.all<PassedOn>("""
    select line.*,
      exists (
        select 1 from {access.every_decision()}
        where decision.line_id = line.id and decision.rental_id = line.rental_id)
      or exists (
        select 1 from {access.every_dispute()}
        where dispute.line_id = line.id and dispute.rental_id = line.rental_id
          and dispute.status = 'rejected') as is_approved
    from {affected} where line.status = 'passed_on' order by line.id
    """)
}

// Says whether its paperwork still lets it stay where it is.
internal fn stays(edit tx: Tx, passed_on: PassedOn) -> Bool {
  PassedOn { charge, is_approved } = passed_on
  rental_id = charge.standing.rental_id else panic("a line that's passed on has a rental")
  rental = error.found(tx.find<Rental>(access.every_rental(), rental_id))
  fitting = fitting_at(edit tx, charge.event())
  later_id = charge.standing.later_rental_id
    else return decide.stays(charge, fitting, rental, is_approved, policy.current())
  later = error.found(tx.find<Rental>(access.every_rental(), later_id))
  fitting is some(fitted) and sharing.may_share(charge, fitted, rental, later)
}
