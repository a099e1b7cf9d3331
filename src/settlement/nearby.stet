// Finds the lines that may be for the same crossing as a given one. It's one search, made from each
// side: `neighbors_of` finds those that a charge may give way to, and `held_near` those that may
// give way to it.
import sql
import server/db { Tx }
import server/row_ids { Id }
import ../access { Cars, Lines }
import ../duplicates { Neighbor }
import ../lines { Line }
import ../policy
import ../refunds { Refundable }
import ./charges

// ## What both sides search for
// `given` is the line to search around, `known` has a plate or a tag of its car's, and `other` is
// the line that's found. These are two conditions, so that each can use its own index.

type Begins {}
type Running {}

// It begins within the window of the given line's start, or before that line ends.
fn begins_close_by(window: Duration) -> sql.Fragment<Begins> {
  """
    other.identifier = known.identifier
    and other.starts_at between given.starts_at - {window}::interval
      and greatest(given.starts_at + {window}::interval, given.ends_at)
    """
}

// It began before that, and is still running when the given line starts.
fn is_still_running(window: Duration) -> sql.Fragment<Running> {
  """
    other.identifier = known.identifier and other.ends_at > other.starts_at
    and tstzrange(other.starts_at, other.ends_at)
      @> tstzrange(given.starts_at - {window}::interval, given.starts_at, '[]')
    """
}

// ## The lines that a charge may give way to

data Contested is sql.Row {
  id: Int,
  identifier: Text,
  starts_at: Moment,
  ends_at: Moment,
  car_id: Int?,
}

// A charge is contested if its driver is disputing it or was let off. It then counts as the
// disputed rental's car's, whatever has become of its fitting.
fn contested_between(since: Moment, until: Moment) -> sql.Rows<Contested> {
  """
    select line.id, line.identifier, line.starts_at, line.ends_at,
      (select rental.car_id from {access.every_rental()} where rental.id = latest.rental_id) as car_id
    from {access.every_line()}
    cross join lateral (
      select dispute.status, dispute.rental_id from {access.every_dispute()}
      where dispute.line_id = line.id order by dispute.id desc limit 1) latest
    where line.status in ('disputed', 'absorbed') and latest.status <> 'rejected'
      and tstzrange(line.starts_at, line.ends_at, '[]') && tstzrange({since}, {until}, '[]')
    """
}

data Candidate is sql.Row { refundable: Refundable, is_contested: Bool }

// Nobody is paying for a line that has been refunded in full, so it usually holds up no other. But
// to pass its copy on would undo the refund.
fn Candidate.stands_against(self, charge: Line) -> Bool {
  not @refundable.is_refunded_in_full()
    or @is_contested
    or duplicates.is_copy(charge, @refundable.charge)
}

// Returns the car's other charges that began within the duplicate window of this one, or that
// overlap it under another identifier.
internal fn neighbors_of(edit tx: Tx, car_id: Id<Cars>, charge: Line) -> List<Neighbor> {
  lines.Details { identifier, starts_at, ends_at, .. } = charge.details
  window = policy.current().duplicate_window
  (since, until) = (starts_at - window, starts_at + window)

  // Refunds are left until last, which makes it quicker to plan.
  found = tx.all<Candidate>("""
    with contested as (select * from {contested_between(since, max(until, ends_at))} found)
    select neighbor.*, id in (select contested.id from contested) as is_contested
    from {charges.refundable()} neighbor
    where id = any(array(
        select id from (
          select other.id, other.identifier, other.starts_at, other.ends_at
          from (select {starts_at}::timestamptz as starts_at, {ends_at}::timestamptz as ends_at) given
          join {access.every_fitting()} known on known.car_id = {car_id}
          cross join lateral (
            select other.* from {access.every_line()} other where {begins_close_by(window)}
            union all
            select other.* from {access.every_line()} other where {is_still_running(window)}) other
          where tstzrange(known.fitted_at, known.removed_at) @> other.starts_at
          union all
          select id, identifier, starts_at, ends_at from contested where car_id = {car_id}) candidate
        where candidate.id <> {charge.id}
          and (candidate.starts_at between {since} and {until}
            or (candidate.identifier <> {identifier}
              and candidate.starts_at < {ends_at} and {starts_at} < candidate.ends_at))))
    order by id
    """)
  found.filter(other => other.stands_against(charge)).map(other => Neighbor {
    line: other.refundable.charge,
    is_refunded_in_full: other.refundable.is_refunded_in_full(),
  })
}

// ## The held lines that may give way to a charge

// Returns the charges with some other hold than `duplicate` that may have one of these as a
// neighbor. It may find too many, but leaves out those that are plainly another crossing, so that
// their facts needn't be found.
internal fn held_near(edit tx: Tx, changed: [Id<Lines>]) -> List<Line> {
  (ids, window) = (changed.map(id => id.value), policy.current().duplicate_window)

  // One that has just been matched already gives way to those that are still pending.
  tx.all<Line>("""
    select * from {charges.all()}
    where status = 'pending' and hold <> 'duplicate' and id = any(array(
      select distinct other.id from {charges.all()} given
      cross join lateral (
        select own.car_id from {access.every_fitting()} own
        where own.identifier = given.identifier
          and tstzrange(own.fitted_at, own.removed_at) @> given.starts_at
        union
        select (select rental.car_id from {access.every_rental()} where rental.id = dispute.rental_id)
        from {access.every_dispute()} where dispute.line_id = given.id) its
      cross join lateral (
        select distinct fitting.identifier from {access.every_fitting()}
        where fitting.car_id = its.car_id) known
      cross join lateral (
        select other.* from {access.every_line()} other where {begins_close_by(window)}
        union all
        select other.* from {access.every_line()} other where {is_still_running(window)}) other
      where given.id = any({ids}) and other.kind = given.kind
        and ((other.issuer, other.identifier) <> (given.issuer, given.identifier)
          or (other.starts_at, other.amount) = (given.starts_at, given.amount))
        and (given.status <> 'pending' or other.id not in (select unnest({ids}::bigint[])))))
    order by id
    """)
}
