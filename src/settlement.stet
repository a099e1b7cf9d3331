// Finds the facts about a line, asks the rules where it belongs, and moves it there.
import error
import sql
import server/db { Tx }
import server/http
import server/row
import server/row_ids { Id }
import ./access { Cars, Lines, Rentals }
import ./bills
import ./cars { Fitting }
import ./decide { Facts }
import ./duplicates
import ./ledger { Standing }
import ./lines { Amount, Details, Line }
import ./matching { Event }
import ./policy
import ./refunds { Refundable }
import ./rentals { Rental }
import ./sharing

// Every change to a line goes through here, so that the bills follow it, apart from those that
// write_off and mark_duplicates make to pending ones.
fn save(edit tx: Tx, before: Line, after: Line) {
  tx.save(access.every_line_to_move(), before, after)
  for posting in ledger.postings(before.details.amount, before.standing, after.standing) {
    bills.post(edit tx, before.id, posting)
  }
}

// Moves a charge, and its refunds with it.
fn move(edit tx: Tx, charge: Line, standing: Standing) {
  if standing == charge.standing { return }
  moved = Line { ..charge, standing }
  its_refunds =
    tx.all<Line>("select * from {access.every_line()} where charge_id = {charge.id} order by id")
  save(edit tx, charge, moved)
  var rest = Refundable { charge: moved, amount_left: charge.details.amount }
  for refund in its_refunds {
    save(edit tx, refund, refunds.following(refund, rest))
    rest.amount_left += refund.details.amount
  }
}

fn charges() -> sql.Rows<Lines> { access.every_line().where("amount >= 0") }

fn refundable_charges() -> sql.Rows<Refundable> {
  """
    select line.*, line.amount + (
      select coalesce(sum(refund.amount), 0) from {access.every_line()} refund
      where refund.charge_id = line.id) as amount_left
    from {charges()}
    """
}

fn fitting_at(edit tx: Tx, event: Event) -> Fitting? {
  tx.one<Fitting>("""
    select * from {access.every_fitting()}
    where identifier = {event.identifier}
      and tstzrange(fitted_at, removed_at) @> {event.starts_at}::timestamptz
    """)
}

// Returns the car's rentals that come within the margin of an event.
fn rentals_near(edit tx: Tx, fitting: Fitting, event: Event) -> List<Rental> {
  margin = policy.current().handover_margin

  // A rental's range leaves out its end, so this looks a little further back.
  (since, until) = (event.starts_at - margin - 1s, event.ends_at + margin)
  tx.all<Rental>("""
    select * from {access.every_rental()}
    where car_id = {fitting.car_id} and canceled_at is null
      and tstzrange(picked_up_at, returned_at) && tstzrange({since}, {until}, '[]')
    order by picked_up_at
    """)
}

// It's contested if its driver is disputing it or was let off.
data Neighbor is sql.Row { refundable: Refundable, is_contested: Bool }

// Returns the car's other charges that began within the duplicate window of this one, or that
// overlap it under another identifier. A contested line is also the disputed rental's car's,
// whatever has become of its fitting.
fn neighbors_of(edit tx: Tx, fitting: Fitting, charge: Line) -> List<Neighbor> {
  Event { identifier, starts_at, ends_at } = charge.event()
  window = policy.current().duplicate_window
  (since, until) = (starts_at - window, starts_at + window)

  // Each part of the unions has an index: those that began near or during it, earlier sessions, and
  // those that are disputed or absorbed. Refunds are left until last, which makes it quicker to
  // plan.
  tx.all<Neighbor>("""
    select neighbor.*,
      status = 'disputed' or (status = 'absorbed' and 'upheld' is not distinct from (
        select dispute.status from {access.every_dispute()} where dispute.line_id = neighbor.id
        order by dispute.id desc limit 1)) as is_contested
    from {refundable_charges()} neighbor
    where id = any(array(
        select id from (
          select fitted.* from {access.every_fitting()}
          cross join lateral (
            select id, identifier, starts_at, ends_at from {access.every_line()} near
            where near.identifier = fitting.identifier
              and near.starts_at between {since} and {max(until, ends_at)}
            union all
            select id, identifier, starts_at, ends_at from {access.every_line()} running
            where running.identifier = fitting.identifier and running.ends_at > running.starts_at
              and tstzrange(running.starts_at, running.ends_at) @> {since}::timestamptz) fitted
          where fitting.car_id = {fitting.car_id}
            and tstzrange(fitting.fitted_at, fitting.removed_at) @> fitted.starts_at
          union all
          select id, identifier, starts_at, ends_at from {access.every_line()} contested
          where contested.status in ('disputed', 'absorbed')
            and tstzrange(contested.starts_at, contested.ends_at, '[]')
              && tstzrange({since}, {max(until, ends_at)}, '[]')
            and (
              select dispute.status <> 'rejected' and {fitting.car_id} = (
                select rental.car_id from {access.every_rental()} where rental.id = dispute.rental_id)
              from {access.every_dispute()} where dispute.line_id = contested.id
              order by dispute.id desc limit 1)) candidate
        where candidate.id <> {charge.id}
          and (candidate.starts_at between {since} and {until}
            or (candidate.identifier <> {identifier}
              and candidate.starts_at < {ends_at} and {starts_at} < candidate.ends_at))))
    order by id
    """)
}

// Nobody is paying for a line that has been refunded in full, so it usually holds up no other. But
// to pass its copy on would undo the refund.
fn Neighbor.stands_against(self, charge: Line) -> Bool {
  not @refundable.is_refunded_in_full()
    or @is_contested
    or duplicates.is_copy(charge, @refundable.charge)
}

pub fn facts_about(edit tx: Tx, charge: Line) -> Facts {
  fitting = fitting_at(edit tx, charge.event()) else return Facts {}
  neighbors = neighbors_of(edit tx, fitting, charge)
    .filter(other => other.stands_against(charge))
    .map(other => duplicates.Neighbor {
      line: other.refundable.charge,
      is_refunded_in_full: other.refundable.is_refunded_in_full(),
    })

  Facts { fitting, rentals: rentals_near(edit tx, fitting, charge.event()), neighbors }
}

// Returns the charges with some other hold than `duplicate` that may repeat one of these. It's
// `neighbors_of` from the other side, and may find too many. It leaves out those that are plainly
// another crossing, so that their facts needn't be found.
fn held_near(edit tx: Tx, changed: [Id<Lines>]) -> List<Line> {
  (ids, window) = (changed.map(id => id.value), policy.current().duplicate_window)

  // One that has just been matched already gives way to those that are still pending.
  tx.all<Line>("""
    select * from {charges()}
    where status = 'pending' and hold <> 'duplicate' and id = any(array(
      select distinct other.id from {charges()} original
      cross join lateral (
        select own.car_id from {access.every_fitting()} own
        where own.identifier = original.identifier
          and tstzrange(own.fitted_at, own.removed_at) @> original.starts_at
        union
        select (select rental.car_id from {access.every_rental()} where rental.id = dispute.rental_id)
        from {access.every_dispute()} where dispute.line_id = original.id) its
      cross join lateral (
        select distinct fitting.identifier from {access.every_fitting()}
        where fitting.car_id = its.car_id) known
      cross join lateral (
        select near.* from {access.every_line()} near
        where near.identifier = known.identifier
          and near.starts_at between original.starts_at - {window}::interval
            and greatest(original.starts_at + {window}::interval, original.ends_at)
        union all
        select running.* from {access.every_line()} running
        where running.identifier = known.identifier and running.ends_at > running.starts_at
          and tstzrange(running.starts_at, running.ends_at) @> original.starts_at) other
      where original.id = any({ids}) and other.kind = original.kind
        and ((other.issuer, other.identifier) <> (original.issuer, original.identifier)
          or (other.starts_at, other.amount) = (original.starts_at, original.amount))
        and (original.status <> 'pending' or other.id not in (select unnest({ids}::bigint[])))))
    order by id
    """)
}

// A write ends with this, for the charges that it has matched, settled or put on a car. A held line
// that now gives way to one of them becomes its duplicate. Nothing is freed, so no bill changes.
fn mark_duplicates(edit tx: Tx, changed: [Id<Lines>]) {
  if changed.is_empty() { return }
  for held in held_near(edit tx, changed) {
    neighbors = facts_about(edit tx, held).neighbors
    original =
      duplicates.original_of(held, neighbors, policy.current().duplicate_window) else continue
    tx.execute("""
      update {access.every_line_to_move()} set hold = 'duplicate', duplicate_of = {original.line.id}
      where id = {held.id} or charge_id = {held.id}
      """)
  }
}

// Passes a line on if it's beyond doubt, and otherwise holds it for a clerk.
fn match_charge(edit tx: Tx, charge: Line) {
  standing = decide.automatically(charge, facts_about(edit tx, charge), policy.current())
  move(edit tx, charge, standing)
}

pub fn offer_to_share(edit tx: Tx, line: Line) -> Standing? {
  decide.offer_to_share(line, facts_about(edit tx, line), policy.current())
}

// Leaves out the lines whose paperwork rules out sharing, so that their facts needn't be found.
pub fn across_a_handover(among: sql.Rows<Lines>) -> sql.Rows<Lines> {
  among.where("""
    amount >= 0 and kind <> 'toll' and exists (
      select 1 from {access.every_fitting()} fitted
      join {access.every_rental()} earlier on earlier.car_id = fitted.car_id
      join {access.every_rental()} later on later.car_id = fitted.car_id
      where fitted.identifier = line.identifier
        and tstzrange(fitted.fitted_at, fitted.removed_at) @> tstzrange(line.starts_at, line.ends_at)
        and earlier.canceled_at is null and earlier.pickup_signed_at is not null
        and tstzrange(earlier.picked_up_at, earlier.returned_at) @> line.starts_at
        and later.canceled_at is null and later.pickup_signed_at is not null
        and tstzrange(later.picked_up_at, later.returned_at) @> earlier.returned_at
        and earlier.returned_at < line.ends_at and line.ends_at <= later.returned_at)
    """)
}

fn explain(refusal: decide.Refusal) -> error.Error {
  match refusal {
    :outside_rental => error.conflict(
      "The line isn't wholly within that rental, or the rental isn't signed and returned.",
      "outside_rental",
    )
    :not_shareable => error.conflict(
      "Only parking or charging across one handover, between signed and returned rentals, can be shared.",
      "not_shareable",
    )
    :duplicate => error.conflict("A driver has been charged for that crossing.", "duplicate")
  }
}

// A line is passed on under one rental, or shared between the two that it runs across.
pub type Payer = rental(Id<Rentals>) | both_rentals

// A clerk's word that a line is to be charged. `is_separate_crossing` says that it only looks like
// one that a driver has been charged for.
pub data Approval { payer: Payer, is_separate_crossing: Bool }

pub fn approve(edit tx: Tx, charge: Line, approval: Approval) {
  Approval { payer, is_separate_crossing } = approval
  if charge.is_refund() and payer is :rental(_) { fail follows_its_charge() }
  access.record_settings(edit tx)
  (facts, fleet) = (facts_about(edit tx, charge), policy.current())
  standing = match payer {
    :rental(id) => decide.by_clerk(charge, facts, fleet, id, is_separate_crossing)
    :both_rentals => decide.shared_by_clerk(charge, facts, fleet, is_separate_crossing)
  } catch refusal {
    fail explain(refusal)
  }

  move(edit tx, charge, standing)
  var changed: List<Id<Lines>> = [charge.id]

  // If it has been refunded in full, it was only its dispute that held up its duplicates.
  if charge.standing.status is :disputed | :absorbed {
    changed += review(edit tx, charges().where("duplicate_of = {charge.id}"))
  }

  mark_duplicates(edit tx, changed)
}

// The office may keep a refund only if it's for no charge that anyone here still bears.
pub fn absorb(edit tx: Tx, line: Line) {
  if line.is_refund() and is_owed(edit tx, line) { fail follows_its_charge() }
  move(edit tx, line, ledger.absorbed())
  mark_duplicates(edit tx, [line.id])
}

pub data Absorbed is sql.Row { id: Id<Lines>, amount: Amount }

// Absorbs the pending charges among these, and their refunds with them. None of those is on a bill,
// so one statement moves them all. A refund that has no charge yet may be a driver's, so it's left.
pub fn write_off(edit tx: Tx, among: sql.Rows<Lines>) -> List<Absorbed> {
  ids = tx.all<Int>("select id from {among} where status = 'pending' and amount >= 0")
  absorbed = tx.execute_all<Absorbed>("""
    update {access.every_line_to_move()}
    set status = 'absorbed', hold = null, duplicate_of = null, needs_clerk = false
    where id = any({ids}) or charge_id = any({ids})
    returning id, amount
    """)
  mark_duplicates(edit tx, absorbed.map(line => line.id))
  absorbed
}

pub fn dispute(edit tx: Tx, charge: Line) {
  move(edit tx, charge, Standing { ..charge.standing, status: :disputed })
  mark_duplicates(edit tx, [charge.id])
}

// ## Refunds

fn follows_its_charge() -> error.Error {
  error.conflict("A refund goes to whoever bore its charge.", "follows_charge")
}

fn named_charge(edit tx: Tx, refund: Line) -> Refundable? {
  tx.one<Refundable>("""
    select * from {refundable_charges()} named
    where issuer = {refund.details.issuer} and reference = {try refund.details.refund_of}
    """)
}

// One that names no loaded charge is taken to be for a driver's charge that looks just like it.
fn is_owed(edit tx: Tx, refund: Line) -> Bool {
  if refund.charge_id is not none { return true }
  if named_charge(edit tx, refund) is some(named) { return named.amount_left > 0 }
  Details { issuer, identifier, starts_at, .. } = refund.details
  tx.one<Int>("""
    select id from {refundable_charges()} alike
    where issuer = {issuer} and identifier = {identifier} and starts_at = {starts_at}
      and status in ('passed_on', 'disputed') and amount_left > 0
    limit 1
    """)
    is not none
}

// Returns the charges that were matched again.
fn save_refund(edit tx: Tx, before: Line, after: Line) -> List<Id<Lines>> {
  save(edit tx, before, after)

  // If that was the last of the charge, a line that seemed to repeat it is the one to pass on.
  id = after.charge_id else return []
  review(edit tx, charges().where("duplicate_of = {id}"))
}

// A clerk says which charge a refund is for. It's final.
pub fn link(edit tx: Tx, refund: Line, charge: Line) {
  if not refund.is_refund() or refund.charge_id is not none {
    fail error.conflict("Only a refund that has no charge yet can be linked.", "not_linkable")
  }

  if charge.is_refund() or charge.details.issuer != refund.details.issuer {
    fail error.conflict("That isn't one of this issuer's charges.", "wrong_charge")
  }

  if named_charge(edit tx, refund) is some(named)
      and named.charge.id != charge.id
      and named.amount_left > 0 {
    fail follows_its_charge()
  }

  access.record_settings(edit tx)
  original = row.required(
    tx.one<Refundable>("select * from {refundable_charges()} chosen where id = {charge.id}")
  )
  matched = save_refund(edit tx, refund, refunds.linked(refund, original))
  mark_duplicates(edit tx, matched)
}

// ## When the facts change
// A pending line is matched again. So is one that was passed on, if `decide.stays` no longer holds,
// or for a shared one, `sharing.may_share`.
// What's absorbed or disputed is left for a clerk.

// A clerk approves a line under a rental by passing it on, sharing it or rejecting its dispute.
data PassedOn is sql.Row { charge: Line, is_approved: Bool }

fn passed_on_among(edit tx: Tx, affected: sql.Rows<Lines>) -> List<PassedOn> {
  tx.all<PassedOn>("""
    select line.*,
      exists (
        select 1 from {access.every_decision()}
        where decision.line_id = line.id and decision.rental_id = line.rental_id)
      or exists (
        select 1 from {access.every_dispute()}
        where dispute.line_id = line.id and dispute.rental_id = line.rental_id
          and dispute.status = 'rejected') as is_approved
    from {affected} where line.status = 'passed_on' order by line.id
    """)
}

fn stays(edit tx: Tx, passed_on: PassedOn) -> Bool {
  PassedOn { charge, is_approved } = passed_on
  rental_id = charge.standing.rental_id else panic("a line that's passed on has a rental")
  rental = error.found(tx.find<Rental>(access.every_rental(), rental_id))
  fitting = fitting_at(edit tx, charge.event())
  later_id = charge.standing.later_rental_id
    else return decide.stays(charge, fitting, rental, is_approved, policy.current())
  later = error.found(tx.find<Rental>(access.every_rental(), later_id))
  fitting is some(fitted) and sharing.may_share(charge, fitted, rental, later)
}

// Returns the charges that were matched again.
fn review(edit tx: Tx, affected: sql.Rows<Lines>) -> List<Id<Lines>> {
  var matched = List<Id<Lines>>()
  for passed_on in passed_on_among(edit tx, affected) {
    if stays(edit tx, passed_on) { continue }
    match_charge(edit tx, passed_on.charge)
    matched.push(passed_on.charge.id)
  }

  for charge in tx.all<Line>("select * from {affected} where status = 'pending' order by id") {
    match_charge(edit tx, charge)
    matched.push(charge.id)
  }

  matched
}

// A line that was held as a repeat of one of these may be free now, however far it is from the
// change.
fn review_repeats_of(edit tx: Tx, originals: sql.Rows<Lines>) -> List<Id<Lines>> {
  review(edit tx, charges().where("duplicate_of in (select original.id from {originals} original)"))
}

// For the routes that change paperwork. One change may move years of lines, at 1 to 3 ms each,
// and the day's handovers have to outwait it.
pub const paperwork_limits = http.Options { time_limit: 10m }

// The time over which a change makes a difference. `until` is none if that has no end.
pub data Period { since: Moment, until: Moment? }

// Returns the later of two ends, where none is an end that hasn't come.
pub fn later_end(a: Moment?, b: Moment?) -> Moment? { max(try a, try b) }

// Every other write waits while these are matched, so it's only those that the change can affect.
fn charges_near(period: Period) -> sql.Rows<Lines> {
  margin = policy.current().handover_margin
  from_then_on = charges().where("ends_at >= {period.since - margin}")
  until = period.until else return from_then_on
  from_then_on.where("starts_at <= {until + margin}")
}

fn pending_for_car(car_id: Id<Cars>, period: Period) -> sql.Rows<Lines> {
  charges_near(period).where("""
    status = 'pending' and identifier in (
      select fitted.identifier from {access.every_fitting()} fitted where fitted.car_id = {car_id})
    """)
}

fn under(rental: Rental) -> sql.Where<Lines> {
  "rental_id = {rental.id} or later_rental_id = {rental.id}"
}

// A clerk approved these lines under the end that their rental or fitting had before. Those that
// the new one is close to are credited, and get their own holds when the change is reviewed.
fn end_approvals(edit tx: Tx, its_lines: sql.Where<Lines>, end: Moment) {
  near = charges_near(Period { since: end, until: end })
  for passed_on in passed_on_among(edit tx, near.where(its_lines)) {
    if passed_on.is_approved { move(edit tx, passed_on.charge, ledger.approval_ended()) }
  }
}

pub fn return_moved(edit tx: Tx, rental: Rental, end: Moment) {
  end_approvals(edit tx, under(rental), end)
}

// `fitting` is as it was before.
pub fn removal_moved(edit tx: Tx, fitting: Fitting, end: Moment) {
  end_approvals(
    edit tx,
    """
      identifier = {fitting.identifier}
      and tstzrange({fitting.fitted_at}, {fitting.removed_at}) @> starts_at
      """,
    end,
  )
}

pub fn rental_changed(edit tx: Tx, rental: Rental, period: Period) {
  access.record_settings(edit tx)
  var matched = review(edit tx, charges().where(under(rental)))
  waiting = pending_for_car(rental.car_id, period)
  matched += review(edit tx, waiting)
  matched += review_repeats_of(edit tx, waiting)
  mark_duplicates(edit tx, matched)
}

pub fn fitting_changed(edit tx: Tx, fitting: Fitting, period: Period) {
  access.record_settings(edit tx)
  its_lines = charges_near(period).where("identifier = {fitting.identifier}")
  var changed = review(edit tx, its_lines)
  changed += review(edit tx, pending_for_car(fitting.car_id, period))  // They may repeat those now.
  changed += review_repeats_of(edit tx, its_lines)

  // These haven't moved, but they may be new to the car.
  changed += tx.all<Id<Lines>>(
    "select id from {its_lines} where status in ('disputed', 'absorbed')"
  )
  mark_duplicates(edit tx, changed)
}

// Matches an issuer's new lines. Refunds come first, with any that were waiting for these charges,
// so that a charge which has already been refunded holds up no other.
pub fn lines_loaded(edit tx: Tx, issuer: Str, references: [Text]) {
  access.record_settings(edit tx)
  unlinked = tx.all<Line>("""
    select * from {access.every_line()}
    where issuer = {issuer} and amount < 0 and charge_id is null
      and (reference = any({references}) or refund_of = any({references}))
    order by id
    """)
  var matched = List<Id<Lines>>()
  for refund in unlinked {
    named = named_charge(edit tx, refund)
    matched += save_refund(edit tx, refund, refunds.automatically(refund, named))
  }

  matched += review(edit tx, charges().where("issuer = {issuer} and reference = any({references})"))
  mark_duplicates(edit tx, matched)
}
