// Each rule that the database keeps today, whichever route writes. A write that breaks one fails
// with the rule's name, unless its comment says otherwise.
//
// These are migrations that have run, so never edit one. To change a rule, move its step to
// superseded.stet, write the new one here, and add that to the end of database.stet's list.
//
// The tables' own constraints are in database.stet. Those with names are:
// - one_car_at_a_time: a plate or a tag is on one car at a time.
// - one_driver_at_a_time: a car's rentals don't overlap, unless they're canceled.
// - loaded_once: an issuer's reference is loaded once.
// - share_within_amount: neither share is beyond the line's amount.
// - dispute_once: a line is disputed once under each rental, unless that's upheld.
// - car_name: no two cars have one name.
import server/db
import server/db_rules

// ## Who may be charged

// A driver is charged only for time within their own signed rental of that car.
pub const within_signed_rentals = db_rules.always(
  "within_signed_rentals",
  "line",
  """
    status <> 'passed_on' or amount < 0 or (
      exists (
        select 1 from rental join fitting on fitting.car_id = rental.car_id
        where rental.id = line.rental_id and fitting.identifier = line.identifier
          and rental.pickup_signed_at is not null and rental.canceled_at is null
          and rental.picked_up_at <= line.starts_at and line.starts_at < rental.returned_at
          and coalesce(line.handover_at, line.ends_at) <= rental.returned_at
          and tstzrange(fitting.fitted_at, fitting.removed_at) @> line.starts_at
          and (fitting.removed_at is null or line.ends_at <= fitting.removed_at))
      and (later_rental_id is null or exists (
        select 1 from rental earlier join rental later on later.car_id = earlier.car_id
        where earlier.id = line.rental_id and later.id = line.later_rental_id
          and later.pickup_signed_at is not null and later.canceled_at is null
          and earlier.returned_at = line.handover_at and later.picked_up_at = line.handover_at
          and line.handover_at < line.ends_at and line.ends_at <= later.returned_at)))
    """,
)

// A rental's car, driver and pick-up time don't change, and nor does a signed return time.
pub const signed_sheet_is_final = db_rules.on_update(
  "signed_sheet_is_final",
  "rental",
  """
    new.car_id = old.car_id and new.driver_id = old.driver_id
    and new.picked_up_at = old.picked_up_at
    and (old.return_signed_at is null or new.returned_at = old.returned_at)
    """,
)

// Otherwise a signed sheet could be changed by taking its signature off first.
pub const signature_is_final = db_rules.on_update(
  "signature_is_final",
  "rental",
  """
    (old.pickup_signed_at is null or new.pickup_signed_at = old.pickup_signed_at)
    and (old.return_signed_at is null or new.return_signed_at = old.return_signed_at)
    """,
)

// ## A doubt goes to a clerk
// These four triggers all fail as `doubt_goes_to_a_clerk`. Each guards a part of that one rule, the
// second in NOTES.md, and `database.explain` knows the rule by that name.

// Unless a clerk has approved it, a charge is passed on only if both sheets are signed and it's
// clear of the margin. It's checked as a line is passed on, and when a fitting's end is moved.
pub const doubt_goes_to_a_clerk = db.step(
  "doubt_goes_to_a_clerk",
  """
    create function check_doubt(charge record, margin interval) returns void
    language plpgsql as $$
    begin
      if exists (
          select 1 from rental where id = charge.rental_id and return_signed_at is not null
            and charge.starts_at - picked_up_at > margin and returned_at - charge.ends_at > margin)
        and exists (
          select 1 from fitting where identifier = charge.identifier
            and charge.starts_at - fitted_at > margin
            and (removed_at is null or removed_at - charge.ends_at > margin))
      then return; end if;
      if not exists (
          select 1 from decision where line_id = charge.id and rental_id = charge.rental_id)
        and not exists (
          select 1 from dispute
          where line_id = charge.id and rental_id = charge.rental_id and status = 'rejected')
      then raise check_violation using constraint = 'doubt_goes_to_a_clerk'; end if;
    end $$;
    create function doubt_goes_to_a_clerk() returns trigger language plpgsql as $$
    declare
      margin interval;
      charge record;
    begin
      select handover_margin into strict margin from turn for update;
      if tg_table_name = 'fitting' then
        for charge in
          select * from line where identifier = new.identifier and status = 'passed_on'
            and amount >= 0 and starts_at < new.removed_at and ends_at >= new.removed_at - margin
        loop perform check_doubt(charge, margin); end loop;
      elsif (old.status, old.rental_id) is distinct from (new.status, new.rental_id) then
        perform check_doubt(new, margin);
      end if;
      return null;
    end $$;
    create constraint trigger doubt_goes_to_a_clerk after insert or update on line
      deferrable initially deferred for each row
      when (new.status = 'passed_on' and new.amount >= 0) execute function doubt_goes_to_a_clerk();
    create constraint trigger doubt_goes_to_a_clerk after update of removed_at on fitting
      deferrable initially deferred for each row execute function doubt_goes_to_a_clerk()
    """,
)

// No charge stays passed on when the end of its fitting or of either of its rentals is moved to
// within the margin, whoever had approved it. superseded.first_approval_ends made its triggers.
pub const approval_ends = db.step(
  "shared_approval_ends",
  """
    create or replace function approval_ends() returns trigger language plpgsql as $$
    declare
      margin interval;
    begin
      select handover_margin into strict margin from turn for update;
      if tg_table_name = 'fitting' then
        perform 1 from line where identifier = new.identifier and status = 'passed_on'
          and amount >= 0 and starts_at >= new.fitted_at and starts_at < new.removed_at
          and ends_at >= new.removed_at - margin;
      else
        perform 1 from line where (rental_id = new.id or later_rental_id = new.id)
          and status = 'passed_on' and amount >= 0 and ends_at >= new.returned_at - margin;
      end if;
      if found then raise check_violation using constraint = 'doubt_goes_to_a_clerk'; end if;
      return null;
    end $$
    """,
)

// Nothing is shared unless a clerk has shared it between those two rentals.
pub const shared_by_a_clerk = db.step(
  "shared_by_a_clerk",
  """
    create function shared_by_a_clerk() returns trigger language plpgsql as $$
    begin
      perform 1 from decision where line_id = new.id
        and rental_id = new.rental_id and later_rental_id = new.later_rental_id;
      if not found then raise check_violation using constraint = 'doubt_goes_to_a_clerk'; end if;
      return null;
    end $$;
    create constraint trigger shared_by_a_clerk after insert or update on line
      deferrable initially deferred for each row
      when (new.later_rental_id is not null and new.amount >= 0) execute function shared_by_a_clerk()
    """,
)

// Nobody is charged for a session whose end is unknown, unless a clerk has passed it on under that
// rental. A line that was loaded before this step counts as having a known end.
pub const unknown_end_goes_to_a_clerk = db.step(
  "unknown_end_goes_to_a_clerk",
  """
    alter table line add is_end_unknown boolean not null default false;
    create function unknown_end_goes_to_a_clerk() returns trigger language plpgsql as $$
    begin
      perform 1 from decision where line_id = new.id and rental_id = new.rental_id;
      if not found then raise check_violation using constraint = 'doubt_goes_to_a_clerk'; end if;
      return null;
    end $$;
    create constraint trigger unknown_end_goes_to_a_clerk after insert or update on line
      deferrable initially deferred for each row
      when (new.status = 'passed_on' and new.is_end_unknown)
      execute function unknown_end_goes_to_a_clerk()
    """,
)

// ## A crossing is charged once

// A line for more than 0.00 isn't passed on while another for the same crossing is, unless one has
// been refunded in full, or a clerk has called it separate in passing it on or sharing it.
// - It's checked as a line is passed on, so that a wider window doesn't upset older lines.
// - It must never take two places for one when `spelling.key` doesn't, so plain_place only folds
//   ASCII. superseded.first_charged_once made that function, and this rule's trigger.
// - It's a plain trigger that takes the turn, since db_rules' own locks doubled the time that a
//   long statement takes. Its queries are kept simple, so that each has just one index to use.
pub const charged_once = db.step(
  "charged_once_if_shared",
  """
    create or replace function charged_once() returns trigger language plpgsql as $$
    declare
      within interval;
      car bigint := (select car_id from rental where id = new.rental_id);
      known_as text;
      other record;
      apart interval;
    begin
      if (old.status, old.rental_id) = (new.status, new.rental_id) then return null; end if;
      select duplicate_window into strict within from turn for update;
      for known_as in select distinct identifier from fitting where car_id = car loop
        for other in
          select * from line where identifier = known_as and starts_at
            between new.starts_at - within and greatest(new.starts_at + within, new.ends_at)
          union all
          select * from line where identifier = known_as and known_as <> new.identifier
            and ends_at > starts_at and tstzrange(starts_at, ends_at) @> new.starts_at
        loop
          continue when other.id = new.id or other.status <> 'passed_on' or other.kind <> new.kind;
          apart := greatest(other.starts_at - new.starts_at, new.starts_at - other.starts_at);
          if (other.issuer, other.identifier) = (new.issuer, new.identifier)
            or apart > least(within, interval '60 seconds')
          then
            continue when other.issuer = new.issuer
              and plain_place(other.place) <> plain_place(new.place);
            continue when other.identifier = new.identifier
              and (other.starts_at <> new.starts_at or other.amount <> new.amount);
            continue when apart > within
              and (other.starts_at >= new.ends_at or new.starts_at >= other.ends_at);
          end if;
          continue when is_refunded(other.id, other.amount) or is_refunded(new.id, new.amount);
          continue when car <> (select car_id from rental where id = other.rental_id);
          continue when exists (
            select 1 from decision where line_id = new.id and rental_id = new.rental_id
              and later_rental_id is not distinct from new.later_rental_id
              and action in ('pass_on_as_separate', 'share_as_separate'));
          raise check_violation using constraint = 'charged_once';
        end loop;
      end loop;
      return null;
    end $$
    """,
)

// For charged_once, a charge is refunded in full if it has a refund and nothing left. That also
// asks this of refunds, which hold up nothing.
pub const is_refunded = db.step(
  "refunded_needs_a_refund",
  """
    create or replace function is_refunded(charge bigint, billed numeric) returns boolean
    language plpgsql as $$
    begin
      return billed < 0
        or coalesce(billed + (select sum(amount) from line where charge_id = charge) <= 0, false);
    end $$
    """,
)

// ## Refunds and shares

// A refund goes to whoever bore the original charge, and is shared if that is.
pub const refund_follows_shares = db_rules.always(
  "refund_follows_shares",
  "line",
  """
    charge_id is null or exists (
      select 1 from line charge
      where charge.id = line.charge_id and charge.amount >= 0 and charge.status = line.status
        and charge.rental_id is not distinct from line.rental_id
        and charge.later_rental_id is not distinct from line.later_rental_id)
    """,
)

// Otherwise a refund could be taken from its driver by unlinking it.
pub const link_is_final = db_rules.on_update(
  "link_is_final",
  "line",
  "old.charge_id is null or new.charge_id = old.charge_id",
)

// The later driver bears their time's part of what's left of a charge, rounded toward zero. It's a
// plain trigger, so that it costs other lines nothing.
pub const shared_by_time = db.step(
  "shared_by_time",
  """
    create function shared_by_time() returns trigger language plpgsql as $$
    declare
      charge record;
    begin
      perform 1 from turn for update;
      select * into charge from line where id = coalesce(new.charge_id, new.id);
      if (
        select 100 * (charge.later_amount + coalesce(sum(later_amount), 0)) <> div(
          100 * (charge.amount + coalesce(sum(amount), 0))
            * extract(epoch from charge.ends_at - charge.handover_at),
          extract(epoch from charge.ends_at - charge.starts_at))
        from line where charge_id = charge.id)
      then raise check_violation using constraint = 'shared_by_time'; end if;
      return null;
    end $$;
    create constraint trigger shared_by_time after insert or update on line
      deferrable initially deferred for each row
      when (new.later_rental_id is not null) execute function shared_by_time()
    """,
)

// ## Bills

// The bills hold all of a line that's passed on, each driver has just their own shares of it, and
// they hold nothing else.
pub const billed_in_full_by_share = db_rules.always(
  "billed_in_full_by_share",
  "line",
  """
    case when status = 'passed_on' then amount else 0 end
      = (select coalesce(sum(entry.amount), 0) from entry where entry.line_id = line.id)
    and not exists (
      select 1 from entry where entry.line_id = line.id
      group by entry.driver_id
      having sum(entry.amount) <> case when line.status <> 'passed_on' then 0 else
        case when entry.driver_id = line.driver_id
          then line.amount - coalesce(line.later_amount, 0) else 0 end
        + case when entry.driver_id = line.later_driver_id then line.later_amount else 0 end end)
    """,
)

// Nothing is added to an issued bill, and no entry is changed or removed.
pub const issued_bill_is_final = db_rules.on_insert(
  "issued_bill_is_final",
  "entry",
  "not exists (select 1 from issued_week where issued_week.week >= new.week)",
)

pub const entry_is_final = db_rules.on_update("entry_is_final", "entry", "false")
pub const entry_is_kept = db_rules.on_delete("entry_is_kept", "entry", "false")

// An issued bill would also change if its week were reopened, or one of its lines reworded.
pub const issued_week_is_final = db_rules.on_update("issued_week_is_final", "issued_week", "false")
pub const issued_week_is_kept = db_rules.on_delete("issued_week_is_kept", "issued_week", "false")

pub const line_is_final = db_rules.on_update(
  "line_is_final",
  "line",
  """
    new.issuer = old.issuer and new.reference = old.reference and new.kind = old.kind
    and new.identifier = old.identifier and new.place = old.place
    and new.starts_at = old.starts_at and new.ends_at = old.ends_at and new.amount = old.amount
    and new.refund_of is not distinct from old.refund_of
    """,
)

// Only a refund that has no charge may be withdrawn. Entries' foreign key also keeps any line that
// has been on a bill.
pub const line_is_kept =
  db_rules.on_delete("line_is_kept", "line", "old.amount < 0 and old.charge_id is null")

// ## Disputes and accounts

// A charge is disputed just while it has an open dispute.
pub const disputed_while_open = db_rules.always(
  "disputed_while_open",
  "line",
  """
    (status = 'disputed' and amount >= 0)
      = exists (select 1 from dispute where dispute.line_id = line.id and dispute.status = 'open')
    """,
)

// The first admin has no stored token, since one would outlast a change of ADMIN_TOKEN.
pub const first_admin_has_no_stored_token = db.step(
  "first_admin_has_no_stored_token",
  """
    update account set token_hash = null where id = 1;
    alter table account
      add constraint first_admin_has_no_stored_token check (id <> 1 or token_hash is null)
    """,
)
