// Matches lines when they're loaded, and again when the facts change. A pending line is always
// matched again, and so is one that was passed on and can't stay there. What's absorbed or disputed
// is left for a clerk.
import sql
import server/db { Tx }
import server/row_ids { Id }
import ../access { Cars, Lines }
import ../cars { Fitting }
import ../decide
import ../ledger
import ../lines { Line }
import ../paperwork { Period }
import ../policy
import ../rentals { Rental }
import ./charges
import ./facts
import ./linking
import ./moves { Batch }

// Passes a line on if it's beyond doubt, and otherwise holds it for a clerk.
fn match_charge(edit batch: Batch, charge: Line) {
  standing = decide.automatically(charge, facts.about(edit batch.tx, charge), policy.current())
  batch.move(charge, standing)
}

fn review(edit batch: Batch, affected: sql.Rows<Lines>) {
  for passed_on in facts.passed_on_among(edit batch.tx, affected) {
    if not facts.stays(edit batch.tx, passed_on) { match_charge(edit batch, passed_on.charge) }
  }

  pending = batch.tx.all<Line>("select * from {affected} where status = 'pending' order by id")
  for charge in pending { match_charge(edit batch, charge) }
}

internal fn review_duplicates_of(edit batch: Batch, original: Id<Lines>) {
  review(edit batch, charges.all().where("duplicate_of = {original}"))
}

// Matches an issuer's new lines. Refunds come first, so that a charge which has already been
// refunded holds up no other.
pub fn lines_loaded(edit tx: Tx, issuer: Str, references: [Text]) {
  moves.in_batch(edit tx, batch => {
    linking.match_refunds(edit batch, issuer, references)
    review(edit batch, charges.all().where("issuer = {issuer} and reference = any({references})"))
  })
}

// ## When the paperwork changes

// A line that's held as the duplicate of one of these may be free now, however far it is from the
// change.
fn duplicates_of(originals: sql.Rows<Lines>) -> sql.Rows<Lines> {
  charges.all().where("duplicate_of in (select original.id from {originals} original)")
}

// Every other write waits while these are matched, so it's only those that the change can affect.
fn charges_near(period: Period) -> sql.Rows<Lines> {
  margin = policy.current().handover_margin
  from_then_on = charges.all().where("ends_at >= {period.since - margin}")
  until = period.until else return from_then_on
  from_then_on.where("starts_at <= {until + margin}")
}

fn pending_for_car(car_id: Id<Cars>, period: Period) -> sql.Rows<Lines> {
  charges_near(period).where("""
    status = 'pending' and identifier in (
      select fitted.identifier from {access.every_fitting()} fitted where fitted.car_id = {car_id})
    """)
}

fn under(rental: Rental) -> sql.Where<Lines> {
  "rental_id = {rental.id} or later_rental_id = {rental.id}"
}

fn during(fitting: Fitting) -> sql.Where<Lines> {
  """
    identifier = {fitting.identifier}
    and tstzrange({fitting.fitted_at}, {fitting.removed_at}) @> starts_at
    """
}

// A clerk approved these lines under the end that their rental or fitting had before. Those that
// the new one is close to are credited, and get their own holds when the change is reviewed.
fn end_approvals(edit batch: Batch, its_lines: sql.Where<Lines>, end: Moment) {
  near = charges_near(Period { since: end, until: end })
  for passed_on in facts.passed_on_among(edit batch.tx, near.where(its_lines)) {
    if passed_on.is_approved { batch.move(passed_on.charge, ledger.approval_ended()) }
  }
}

// `new_return` is given if the change has moved the rental's return.
pub fn rental_changed(edit tx: Tx, rental: Rental, period: Period, new_return: Moment? = none) {
  moves.in_batch(edit tx, batch => {
    if new_return is some(end) { end_approvals(edit batch, under(rental), end) }
    review(edit batch, charges.all().where(under(rental)))
    waiting = pending_for_car(rental.car_id, period)
    review(edit batch, waiting)
    review(edit batch, duplicates_of(waiting))
  })
}

// `new_removal` is given if the change has moved the fitting's removal, and `fitting` is then as it
// was before.
pub fn fitting_changed(edit tx: Tx, fitting: Fitting, period: Period, new_removal: Moment? = none) {
  moves.in_batch(edit tx, batch => {
    if new_removal is some(end) { end_approvals(edit batch, during(fitting), end) }
    its_lines = charges_near(period).where("identifier = {fitting.identifier}")
    review(edit batch, its_lines)
    review(edit batch, pending_for_car(fitting.car_id, period))  // They may repeat those now.
    review(edit batch, duplicates_of(its_lines))

    // These are left for a clerk, but they may be new to the car.
    left =
      batch.tx.all<Id<Lines>>("select id from {its_lines} where status in ('disputed', 'absorbed')")
    batch.count_as_changed(left)
  })
}
