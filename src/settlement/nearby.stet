// Finds the lines that may be for the same crossing as another.
import sql
import server/db { Tx }
import server/row_ids { Id }
import ../access { Lines }
import ../cars { Fitting }
import ../duplicates { Neighbor }
import ../lines { Line }
import ../matching { Event }
import ../policy
import ../refunds { Refundable }
import ./charges

// It's contested if its driver is disputing it or was let off.
data Candidate is sql.Row { refundable: Refundable, is_contested: Bool }

// Nobody is paying for a line that has been refunded in full, so it usually holds up no other. But
// to pass its copy on would undo the refund.
fn Candidate.stands_against(self, charge: Line) -> Bool {
  not @refundable.is_refunded_in_full()
    or @is_contested
    or duplicates.is_copy(charge, @refundable.charge)
}

// Returns the car's other charges that began within the duplicate window of this one, or that
// overlap it under another identifier. A contested line is also the disputed rental's car's,
// whatever has become of its fitting.
internal fn neighbors_of(edit tx: Tx, fitting: Fitting, charge: Line) -> List<Neighbor> {
  Event { identifier, starts_at, ends_at } = charge.event()
  window = policy.current().duplicate_window
  (since, until) = (starts_at - window, starts_at + window)

  // Each part of the unions has an index: those that began near or during it, earlier sessions, and
  // those that are disputed or absorbed. Refunds are left until last, which makes it quicker to
  // plan.
  found = tx.all<Candidate>("""
    select neighbor.*,
      status = 'disputed' or (status = 'absorbed' and 'upheld' is not distinct from (
        select dispute.status from {access.every_dispute()} where dispute.line_id = neighbor.id
        order by dispute.id desc limit 1)) as is_contested
    from {charges.refundable()} neighbor
    where id = any(array(
        select id from (
          select fitted.* from {access.every_fitting()}
          cross join lateral (
            select id, identifier, starts_at, ends_at from {access.every_line()} near
            where near.identifier = fitting.identifier
              and near.starts_at between {since} and {max(until, ends_at)}
            union all
            select id, identifier, starts_at, ends_at from {access.every_line()} running
            where running.identifier = fitting.identifier and running.ends_at > running.starts_at
              and tstzrange(running.starts_at, running.ends_at) @> {since}::timestamptz) fitted
          where fitting.car_id = {fitting.car_id}
            and tstzrange(fitting.fitted_at, fitting.removed_at) @> fitted.starts_at
          union all
          select id, identifier, starts_at, ends_at from {access.every_line()} contested
          where contested.status in ('disputed', 'absorbed')
            and tstzrange(contested.starts_at, contested.ends_at, '[]')
              && tstzrange({since}, {max(until, ends_at)}, '[]')
            and (
              select dispute.status <> 'rejected' and {fitting.car_id} = (
                select rental.car_id from {access.every_rental()} where rental.id = dispute.rental_id)
              from {access.every_dispute()} where dispute.line_id = contested.id
              order by dispute.id desc limit 1)) candidate
        where candidate.id <> {charge.id}
          and (candidate.starts_at between {since} and {until}
            or (candidate.identifier <> {identifier}
              and candidate.starts_at < {ends_at} and {starts_at} < candidate.ends_at))))
    order by id
    """)
  found.filter(other => other.stands_against(charge)).map(other => Neighbor {
    line: other.refundable.charge,
    is_refunded_in_full: other.refundable.is_refunded_in_full(),
  })
}

// Returns the charges with some other hold than `duplicate` that may repeat one of these. It's
// `neighbors_of` from the other side, and may find too many. It leaves out those that are plainly
// another crossing, so that their facts needn't be found.
internal fn held_near(edit tx: Tx, changed: [Id<Lines>]) -> List<Line> {
  (ids, window) = (changed.map(id => id.value), policy.current().duplicate_window)

  // One that has just been matched already gives way to those that are still pending.
  tx.all<Line>("""
    select * from {charges.all()}
    where status = 'pending' and hold <> 'duplicate' and id = any(array(
      select distinct other.id from {charges.all()} original
      cross join lateral (
        select own.car_id from {access.every_fitting()} own
        where own.identifier = original.identifier
          and tstzrange(own.fitted_at, own.removed_at) @> original.starts_at
        union
        select (select rental.car_id from {access.every_rental()} where rental.id = dispute.rental_id)
        from {access.every_dispute()} where dispute.line_id = original.id) its
      cross join lateral (
        select distinct fitting.identifier from {access.every_fitting()}
        where fitting.car_id = its.car_id) known
      cross join lateral (
        select near.* from {access.every_line()} near
        where near.identifier = known.identifier
          and near.starts_at between original.starts_at - {window}::interval
            and greatest(original.starts_at + {window}::interval, original.ends_at)
        union all
        select running.* from {access.every_line()} running
        where running.identifier = known.identifier and running.ends_at > running.starts_at
          and tstzrange(running.starts_at, running.ends_at) @> original.starts_at) other
      where original.id = any({ids}) and other.kind = original.kind
        and ((other.issuer, other.identifier) <> (original.issuer, original.identifier)
          or (other.starts_at, other.amount) = (original.starts_at, original.amount))
        and (original.status <> 'pending' or other.id not in (select unnest({ids}::bigint[])))))
    order by id
    """)
}
