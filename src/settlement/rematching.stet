// Matches lines when they're loaded, and again when the facts change. A pending line is always
// matched again, and so is one that was passed on and can't stay there. What's absorbed or disputed
// is left for a clerk.
import sql
import server/db { Tx }
import server/row_ids { Id }
import ../access { Cars, Lines }
import ../cars { Fitting }
import ../decide
import ../ledger
import ../lines { Line }
import ../paperwork { Period }
import ../policy
import ../rentals { Rental }
import ./charges
import ./facts
import ./linking
import ./moves

// Passes a line on if it's beyond doubt, and otherwise holds it for a clerk.
fn match_charge(edit tx: Tx, charge: Line) {
  standing = decide.automatically(charge, facts.about(edit tx, charge), policy.current())
  moves.move(edit tx, charge, standing)
}

// Returns the charges that were matched again.
fn review(edit tx: Tx, affected: sql.Rows<Lines>) -> List<Id<Lines>> {
  var matched = List<Id<Lines>>()
  for passed_on in facts.passed_on_among(edit tx, affected) {
    if facts.stays(edit tx, passed_on) { continue }
    match_charge(edit tx, passed_on.charge)
    matched.push(passed_on.charge.id)
  }

  for charge in tx.all<Line>("select * from {affected} where status = 'pending' order by id") {
    match_charge(edit tx, charge)
    matched.push(charge.id)
  }

  matched
}

internal fn review_duplicates_of(edit tx: Tx, original: Id<Lines>) -> List<Id<Lines>> {
  review(edit tx, charges.all().where("duplicate_of = {original}"))
}

// Matches an issuer's new lines. Refunds come first, so that a charge which has already been
// refunded holds up no other.
pub fn lines_loaded(edit tx: Tx, issuer: Str, references: [Text]) {
  access.record_settings(edit tx)
  var matched = linking.match_refunds(edit tx, issuer, references)
  matched += review(
    edit tx,
    charges.all().where("issuer = {issuer} and reference = any({references})"),
  )
  moves.mark_duplicates(edit tx, matched)
}

// ## When the paperwork changes

// A line that was held as a repeat of one of these may be free now, however far it is from the
// change.
fn review_repeats_of(edit tx: Tx, originals: sql.Rows<Lines>) -> List<Id<Lines>> {
  review(
    edit tx,
    charges.all().where("duplicate_of in (select original.id from {originals} original)"),
  )
}

// Every other write waits while these are matched, so it's only those that the change can affect.
fn charges_near(period: Period) -> sql.Rows<Lines> {
  margin = policy.current().handover_margin
  from_then_on = charges.all().where("ends_at >= {period.since - margin}")
  until = period.until else return from_then_on
  from_then_on.where("starts_at <= {until + margin}")
}

fn pending_for_car(car_id: Id<Cars>, period: Period) -> sql.Rows<Lines> {
  charges_near(period).where("""
    status = 'pending' and identifier in (
      select fitted.identifier from {access.every_fitting()} fitted where fitted.car_id = {car_id})
    """)
}

fn under(rental: Rental) -> sql.Where<Lines> {
  "rental_id = {rental.id} or later_rental_id = {rental.id}"
}

// A clerk approved these lines under the end that their rental or fitting had before. Those that
// the new one is close to are credited, and get their own holds when the change is reviewed.
fn end_approvals(edit tx: Tx, its_lines: sql.Where<Lines>, end: Moment) {
  near = charges_near(Period { since: end, until: end })
  for passed_on in facts.passed_on_among(edit tx, near.where(its_lines)) {
    if passed_on.is_approved {
      moves.move(edit tx, passed_on.charge, ledger.approval_ended())
    }
  }
}

pub fn return_moved(edit tx: Tx, rental: Rental, end: Moment) {
  end_approvals(edit tx, under(rental), end)
}

// `fitting` is as it was before.
pub fn removal_moved(edit tx: Tx, fitting: Fitting, end: Moment) {
  end_approvals(
    edit tx,
    """
      identifier = {fitting.identifier}
      and tstzrange({fitting.fitted_at}, {fitting.removed_at}) @> starts_at
      """,
    end,
  )
}

pub fn rental_changed(edit tx: Tx, rental: Rental, period: Period) {
  access.record_settings(edit tx)
  var matched = review(edit tx, charges.all().where(under(rental)))
  waiting = pending_for_car(rental.car_id, period)
  matched += review(edit tx, waiting)
  matched += review_repeats_of(edit tx, waiting)
  moves.mark_duplicates(edit tx, matched)
}

pub fn fitting_changed(edit tx: Tx, fitting: Fitting, period: Period) {
  access.record_settings(edit tx)
  its_lines = charges_near(period).where("identifier = {fitting.identifier}")
  var changed = review(edit tx, its_lines)
  changed += review(edit tx, pending_for_car(fitting.car_id, period))  // They may repeat those now.
  changed += review_repeats_of(edit tx, its_lines)

  // These haven't moved, but they may be new to the car.
  changed += tx.all<Id<Lines>>(
    "select id from {its_lines} where status in ('disputed', 'absorbed')"
  )
  moves.mark_duplicates(edit tx, changed)
}
