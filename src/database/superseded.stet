// Earlier versions of the rules in rules.stet. A new database still runs these on its way to
// today's, so never edit or remove one.
import server/db
import server/db_rules

// ## Dropped

// rules.billed_in_full_by_share has taken its place.
pub const billed_in_full = db_rules.always(
  "billed_in_full",
  "line",
  """
    case when status = 'passed_on' then amount else 0 end
      = (select coalesce(sum(entry.amount), 0) from entry
         where entry.line_id = line.id and entry.driver_id = line.driver_id)
    and not exists (
      select 1 from entry
      where entry.line_id = line.id and entry.driver_id is distinct from line.driver_id
      group by entry.driver_id having sum(entry.amount) <> 0)
    """,
)

// rules.within_signed_rentals has taken its place.
pub const within_signed_rental = db_rules.always(
  "within_signed_rental",
  "line",
  """
    status <> 'passed_on' or amount < 0 or exists (
      select 1 from rental join fitting on fitting.car_id = rental.car_id
      where rental.id = line.rental_id and fitting.identifier = line.identifier
        and rental.pickup_signed_at is not null and rental.canceled_at is null
        and rental.picked_up_at <= line.starts_at and line.starts_at < rental.returned_at
        and line.ends_at <= rental.returned_at
        and tstzrange(fitting.fitted_at, fitting.removed_at) @> line.starts_at
        and (fitting.removed_at is null or line.ends_at <= fitting.removed_at))
    """,
)

// rules.refund_follows_shares has taken its place.
pub const refund_follows_charge = db_rules.always(
  "refund_follows_charge",
  "line",
  """
    charge_id is null or exists (
      select 1 from line charge
      where charge.id = line.charge_id and charge.amount >= 0 and charge.status = line.status
        and charge.rental_id is not distinct from line.rental_id)
    """,
)

// ## Replaced

// Its trigger and plain_place are still in force. rules.charged_once and rules.is_refunded replace
// the other two functions.
pub const first_charged_once = db.step(
  "charged_once",
  """
    create function is_refunded(charge bigint, billed numeric) returns boolean language plpgsql as $$
    begin
      return billed + (select coalesce(sum(amount), 0) from line where charge_id = charge) <= 0;
    end $$;
    create function plain_place(place text) returns text language sql as $$
      select case when place !~ '^[ -~]*$' then place
        else upper(regexp_replace(place, '[^0-9A-Za-z]', '', 'g') collate "C") end $$;
    create function charged_once() returns trigger language plpgsql as $$
    declare
      within interval;
      car bigint := (select car_id from rental where id = new.rental_id);
      known_as text;
      other record;
    begin
      if (old.status, old.rental_id) = (new.status, new.rental_id) then return null; end if;
      select duplicate_window into strict within from turn for update;
      for known_as in select distinct identifier from fitting where car_id = car loop
        for other in
          select * from line where identifier = known_as
            and starts_at between new.starts_at - within and new.starts_at + within
        loop
          continue when other.id = new.id or other.status <> 'passed_on' or other.kind <> new.kind;
          continue when other.issuer = new.issuer
            and plain_place(other.place) <> plain_place(new.place);
          continue when other.identifier = new.identifier
            and (other.starts_at <> new.starts_at or other.amount <> new.amount);
          continue when is_refunded(other.id, other.amount) or is_refunded(new.id, new.amount);
          continue when car <> (select car_id from rental where id = other.rental_id);
          continue when exists (
            select 1 from decision where line_id = new.id and rental_id = new.rental_id
              and action = 'pass_on_as_separate');
          raise check_violation using constraint = 'charged_once';
        end loop;
      end loop;
      return null;
    end $$;
    create constraint trigger charged_once after insert or update on line
      deferrable initially deferred for each row
      when (new.status = 'passed_on' and new.amount > 0) execute function charged_once()
    """,
)

// rules.charged_once replaces all of it.
pub const second_charged_once = db.step(
  "widen_charged_once",
  """
    create or replace function charged_once() returns trigger language plpgsql as $$
    declare
      within interval;
      car bigint := (select car_id from rental where id = new.rental_id);
      known_as text;
      other record;
      apart interval;
    begin
      if (old.status, old.rental_id) = (new.status, new.rental_id) then return null; end if;
      select duplicate_window into strict within from turn for update;
      for known_as in select distinct identifier from fitting where car_id = car loop
        for other in
          select * from line where identifier = known_as and starts_at
            between new.starts_at - within and greatest(new.starts_at + within, new.ends_at)
          union all
          select * from line where identifier = known_as and known_as <> new.identifier
            and ends_at > starts_at and tstzrange(starts_at, ends_at) @> new.starts_at
        loop
          continue when other.id = new.id or other.status <> 'passed_on' or other.kind <> new.kind;
          apart := greatest(other.starts_at - new.starts_at, new.starts_at - other.starts_at);
          if (other.issuer, other.identifier) = (new.issuer, new.identifier)
            or apart > least(within, interval '60 seconds')
          then
            continue when other.issuer = new.issuer
              and plain_place(other.place) <> plain_place(new.place);
            continue when other.identifier = new.identifier
              and (other.starts_at <> new.starts_at or other.amount <> new.amount);
            continue when apart > within
              and (other.starts_at >= new.ends_at or new.starts_at >= other.ends_at);
          end if;
          continue when is_refunded(other.id, other.amount) or is_refunded(new.id, new.amount);
          continue when car <> (select car_id from rental where id = other.rental_id);
          continue when exists (
            select 1 from decision where line_id = new.id and rental_id = new.rental_id
              and action = 'pass_on_as_separate');
          raise check_violation using constraint = 'charged_once';
        end loop;
      end loop;
      return null;
    end $$
    """,
)

// Its two triggers are still in force. rules.approval_ends replaces the function that they call.
pub const first_approval_ends = db.step(
  "approval_ends",
  """
    create function approval_ends() returns trigger language plpgsql as $$
    declare
      margin interval;
    begin
      select handover_margin into strict margin from turn for update;
      if tg_table_name = 'fitting' then
        perform 1 from line where identifier = new.identifier and status = 'passed_on'
          and amount >= 0 and starts_at >= new.fitted_at and starts_at < new.removed_at
          and ends_at >= new.removed_at - margin;
      else
        perform 1 from line where rental_id = new.id and status = 'passed_on'
          and amount >= 0 and ends_at >= new.returned_at - margin;
      end if;
      if found then raise check_violation using constraint = 'doubt_goes_to_a_clerk'; end if;
      return null;
    end $$;
    create constraint trigger approval_ends after update of removed_at on fitting
      deferrable initially deferred for each row
      when (old.removed_at is distinct from new.removed_at) execute function approval_ends();
    create constraint trigger approval_ends after update of returned_at on rental
      deferrable initially deferred for each row
      when (old.returned_at is distinct from new.returned_at) execute function approval_ends()
    """,
)
