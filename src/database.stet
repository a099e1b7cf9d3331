// The tables, and the rules that the database keeps whichever route writes to them.
import error
import server/db
import server/db_rules
import server/idempotency_sql

pub type Migrations {}

// At startup the server runs any of these that it hasn't run before. To change a table, add a step
// at the end, and never edit one that has run.
pub Migrations is db.Schema {
  steps = [
    db.app_id("49f605e965aa7a37"),
    idempotency_sql.create_table,
    db.step(
      "create_account",
      """
        create table account (
          id bigserial primary key,
          name text not null,
          role text not null check (role in ('driver', 'clerk', 'admin')),
          token_hash bytea unique);
        insert into account (name, role) values ('admin', 'admin')
        """,
    ),
    db.step(
      "create_car_and_fitting",
      """
        create extension if not exists btree_gist;
        create table car (id bigserial primary key, name text not null constraint car_name unique);
        create table fitting (
          id bigserial primary key,
          car_id bigint not null references car,
          identifier text not null,
          fitted_at timestamptz not null,
          removed_at timestamptz check (removed_at > fitted_at),
          constraint one_car_at_a_time
            exclude using gist (identifier with =, tstzrange(fitted_at, removed_at) with &&));
        create index fitting_by_identifier on fitting (identifier, fitted_at);
        create index fitting_by_car on fitting (car_id)
        """,
    ),
    db.step(
      "create_rental",
      """
        create table rental (
          id bigserial primary key,
          car_id bigint not null references car,
          driver_id bigint not null references account,
          picked_up_at timestamptz not null,
          pickup_signed_at timestamptz,
          returned_at timestamptz check (returned_at > picked_up_at),
          return_signed_at timestamptz,
          canceled_at timestamptz,
          check (return_signed_at is null
            or (returned_at is not null and pickup_signed_at is not null)),
          unique (driver_id, id),
          constraint one_driver_at_a_time
            exclude using gist (car_id with =, tstzrange(picked_up_at, returned_at) with &&)
            where (canceled_at is null));
        create index rental_by_car on rental (car_id, id)
        """,
    ),
    db_rules.on_update(
      "signed_sheet_is_final",
      "rental",
      """
        new.car_id = old.car_id and new.driver_id = old.driver_id
        and new.picked_up_at = old.picked_up_at
        and (old.return_signed_at is null or new.returned_at = old.returned_at)
        """,
    ),
    db.step(
      "create_line",
      """
        create table line (
          id bigserial primary key,
          issuer text not null,
          statement text not null,
          reference text not null,
          kind text not null,
          identifier text not null,
          place text not null,
          starts_at timestamptz not null,
          ends_at timestamptz not null check (ends_at >= starts_at),
          amount numeric(9, 2) not null,
          constraint loaded_once unique (issuer, reference));
        create index line_by_identifier on line (identifier, starts_at);
        create index line_by_statement on line (statement, id)
        """,
    ),
    db.step(
      "add_standing_and_entry",
      """
        alter table line
          add status text not null check (status in ('pending', 'passed_on', 'disputed', 'absorbed')),
          add hold text,
          add rental_id bigint,
          add driver_id bigint,
          add foreign key (driver_id, rental_id) references rental (driver_id, id) match full,
          add check ((hold is not null) = (status = 'pending')),
          add check ((driver_id is not null) = (status in ('passed_on', 'disputed')));
        create index line_by_status on line (status, id);
        create index line_by_rental on line (rental_id);
        create index line_by_driver on line (driver_id, id);
        create table entry (
          id bigserial primary key,
          line_id bigint not null references line,
          driver_id bigint not null references account,
          amount numeric(9, 2) not null,
          week date not null check (extract(isodow from week) = 1));
        create index entry_by_line on entry (line_id, driver_id);
        create index entry_by_bill on entry (driver_id, week, id)
        """,
    ),
    // The bills hold all of a line that's passed on, for its driver, and nothing else.
    db_rules.always(
      "billed_in_full",
      "line",
      """
        case when status = 'passed_on' then amount else 0 end
          = (select coalesce(sum(entry.amount), 0) from entry
             where entry.line_id = line.id and entry.driver_id = line.driver_id)
        and not exists (
          select 1 from entry
          where entry.line_id = line.id and entry.driver_id is distinct from line.driver_id
          group by entry.driver_id having sum(entry.amount) <> 0)
        """,
    ),
    db.step(
      "create_issued_week",
      """
        create table issued_week (week date primary key);
        create index entry_by_week on entry (week, driver_id)
        """,
    ),
    db_rules.on_insert(
      "issued_bill_is_final",
      "entry",
      "not exists (select 1 from issued_week where issued_week.week >= new.week)",
    ),
    db_rules.on_update("entry_is_final", "entry", "false"),
    db_rules.on_delete("entry_is_kept", "entry", "false"),
    // A driver is charged only for what happened within their own signed rental of that car.
    db_rules.always(
      "within_signed_rental",
      "line",
      """
        status <> 'passed_on' or amount < 0 or exists (
          select 1 from rental join fitting on fitting.car_id = rental.car_id
          where rental.id = line.rental_id and fitting.identifier = line.identifier
            and rental.pickup_signed_at is not null and rental.canceled_at is null
            and rental.picked_up_at <= line.starts_at and line.starts_at < rental.returned_at
            and line.ends_at <= rental.returned_at
            and tstzrange(fitting.fitted_at, fitting.removed_at) @> line.starts_at
            and (fitting.removed_at is null or line.ends_at <= fitting.removed_at))
        """,
    ),
    db.step(
      "add_duplicate_of",
      """
        alter table line
          add duplicate_of bigint references line,
          add check ((duplicate_of is not null) = (hold is not distinct from 'duplicate'))
        """,
    ),
    db.step(
      "create_decision",
      """
        create table decision (
          id bigserial primary key,
          line_id bigint not null references line,
          clerk_id bigint not null references account,
          decided_at timestamptz not null default now(),
          action text not null,
          rental_id bigint references rental,
          note text not null);
        create index decision_by_line on decision (line_id, id)
        """,
    ),
    db.step(
      "add_refunds",
      """
        alter table line
          add refund_of text check (refund_of is null or amount < 0),
          add charge_id bigint references line check (charge_id is null or amount < 0),
          add check (amount >= 0 or charge_id is not null or driver_id is null);
        create index line_by_charge on line (charge_id) where charge_id is not null;
        create index line_by_original on line (duplicate_of) where duplicate_of is not null;
        create index unlinked_refund on line (issuer, refund_of) where amount < 0 and charge_id is null
        """,
    ),
    // A refund goes to whoever bore the original charge.
    db_rules.always(
      "refund_follows_charge",
      "line",
      """
        charge_id is null or exists (
          select 1 from line charge
          where charge.id = line.charge_id and charge.amount >= 0 and charge.status = line.status
            and charge.rental_id is not distinct from line.rental_id)
        """,
    ),
    db.step(
      "create_dispute",
      """
        create table dispute (
          id bigserial primary key,
          line_id bigint not null references line,
          rental_id bigint not null,
          driver_id bigint not null,
          reason text not null,
          opened_at timestamptz not null default now(),
          status text not null default 'open' check (status in ('open', 'upheld', 'rejected')),
          ruled_by bigint references account,
          ruled_at timestamptz,
          answer text,
          foreign key (driver_id, rental_id) references rental (driver_id, id));
        create unique index dispute_once on dispute (line_id, rental_id) where status <> 'upheld';
        create index dispute_by_line on dispute (line_id);
        create index dispute_by_driver on dispute (driver_id, id);
        create index dispute_by_status on dispute (status, id)
        """,
    ),
    db_rules.always(
      "disputed_while_open",
      "line",
      """
        (status = 'disputed' and amount >= 0)
          = exists (select 1 from dispute where dispute.line_id = line.id and dispute.status = 'open')
        """,
    ),
    db.step(
      "create_turn",
      """
        create table turn (id bigint primary key);
        insert into turn values (1)
        """,
    ),
    db.step(
      "add_settings_to_turn",
      """
        alter table turn
          add handover_margin interval not null default '0',
          add duplicate_window interval not null default '0'
        """,
    ),
    // Nobody is charged twice for one crossing, unless a clerk has said that it's a separate one.
    // - It's checked as a line is passed on, so that a wider window doesn't upset older lines.
    // - It must never take two places for one when `spelling.key` doesn't, so it only folds ASCII.
    // - It's a plain trigger that takes the turn, since db_rules' own locks doubled the time that a
    //   long statement takes. Its queries are kept simple, so that each has just one index to use.
    db.step(
      "charged_once",
      """
        create function is_refunded(charge bigint, billed numeric) returns boolean language plpgsql as $$
        begin
          return billed + (select coalesce(sum(amount), 0) from line where charge_id = charge) <= 0;
        end $$;
        create function plain_place(place text) returns text language sql as $$
          select case when place !~ '^[ -~]*$' then place
            else upper(regexp_replace(place, '[^0-9A-Za-z]', '', 'g') collate "C") end $$;
        create function charged_once() returns trigger language plpgsql as $$
        declare
          within interval;
          car bigint := (select car_id from rental where id = new.rental_id);
          known_as text;
          other record;
        begin
          if (old.status, old.rental_id) = (new.status, new.rental_id) then return null; end if;
          select duplicate_window into strict within from turn for update;
          for known_as in select distinct identifier from fitting where car_id = car loop
            for other in
              select * from line where identifier = known_as
                and starts_at between new.starts_at - within and new.starts_at + within
            loop
              continue when other.id = new.id or other.status <> 'passed_on' or other.kind <> new.kind;
              continue when other.issuer = new.issuer
                and plain_place(other.place) <> plain_place(new.place);
              continue when other.identifier = new.identifier
                and (other.starts_at <> new.starts_at or other.amount <> new.amount);
              continue when is_refunded(other.id, other.amount) or is_refunded(new.id, new.amount);
              continue when car <> (select car_id from rental where id = other.rental_id);
              continue when exists (
                select 1 from decision where line_id = new.id and rental_id = new.rental_id
                  and action = 'pass_on_as_separate');
              raise check_violation using constraint = 'charged_once';
            end loop;
          end loop;
          return null;
        end $$;
        create constraint trigger charged_once after insert or update on line
          deferrable initially deferred for each row
          when (new.status = 'passed_on' and new.amount > 0) execute function charged_once()
        """,
    ),
    // Unless a clerk has approved it, a charge is passed on only if both sheets are signed and it's
    // clear of the margin. It's checked as a line is passed on, and when a fitting's end is moved.
    db.step(
      "doubt_goes_to_a_clerk",
      """
        create function check_doubt(charge record, margin interval) returns void
        language plpgsql as $$
        begin
          if exists (
              select 1 from rental where id = charge.rental_id and return_signed_at is not null
                and charge.starts_at - picked_up_at > margin and returned_at - charge.ends_at > margin)
            and exists (
              select 1 from fitting where identifier = charge.identifier
                and charge.starts_at - fitted_at > margin
                and (removed_at is null or removed_at - charge.ends_at > margin))
          then return; end if;
          if not exists (
              select 1 from decision where line_id = charge.id and rental_id = charge.rental_id)
            and not exists (
              select 1 from dispute
              where line_id = charge.id and rental_id = charge.rental_id and status = 'rejected')
          then raise check_violation using constraint = 'doubt_goes_to_a_clerk'; end if;
        end $$;
        create function doubt_goes_to_a_clerk() returns trigger language plpgsql as $$
        declare
          margin interval;
          charge record;
        begin
          select handover_margin into strict margin from turn for update;
          if tg_table_name = 'fitting' then
            for charge in
              select * from line where identifier = new.identifier and status = 'passed_on'
                and amount >= 0 and starts_at < new.removed_at and ends_at >= new.removed_at - margin
            loop perform check_doubt(charge, margin); end loop;
          elsif (old.status, old.rental_id) is distinct from (new.status, new.rental_id) then
            perform check_doubt(new, margin);
          end if;
          return null;
        end $$;
        create constraint trigger doubt_goes_to_a_clerk after insert or update on line
          deferrable initially deferred for each row
          when (new.status = 'passed_on' and new.amount >= 0) execute function doubt_goes_to_a_clerk();
        create constraint trigger doubt_goes_to_a_clerk after update of removed_at on fitting
          deferrable initially deferred for each row execute function doubt_goes_to_a_clerk()
        """,
    ),
    // An issued bill would also change if its week were reopened, or one of its lines reworded.
    db_rules.on_update("issued_week_is_final", "issued_week", "false"),
    db_rules.on_delete("issued_week_is_kept", "issued_week", "false"),
    db_rules.on_update(
      "line_is_final",
      "line",
      """
        new.issuer = old.issuer and new.reference = old.reference and new.kind = old.kind
        and new.identifier = old.identifier and new.place = old.place
        and new.starts_at = old.starts_at and new.ends_at = old.ends_at and new.amount = old.amount
        and new.refund_of is not distinct from old.refund_of
        """,
    ),
    // Otherwise a refund could be taken from its driver by unlinking it.
    db_rules.on_update(
      "link_is_final",
      "line",
      "old.charge_id is null or new.charge_id = old.charge_id",
    ),
    // Otherwise a signed sheet could be changed by taking its signature off first.
    db_rules.on_update(
      "signature_is_final",
      "rental",
      """
        (old.pickup_signed_at is null or new.pickup_signed_at = old.pickup_signed_at)
        and (old.return_signed_at is null or new.return_signed_at = old.return_signed_at)
        """,
    ),
    // A stored one would outlast a change of ADMIN_TOKEN.
    db.step(
      "first_admin_has_no_stored_token",
      """
        update account set token_hash = null where id = 1;
        alter table account
          add constraint first_admin_has_no_stored_token check (id <> 1 or token_hash is null)
        """,
    ),
    db.step(
      "index_sessions",
      """
        create index concurrently if not exists session_by_identifier
          on line using gist (identifier, tstzrange(starts_at, ends_at)) where ends_at > starts_at
        """,
    ),
    // charged_once also knows lines from two sources within a minute, and sessions that overlap.
    db.step(
      "widen_charged_once",
      """
        create or replace function charged_once() returns trigger language plpgsql as $$
        declare
          within interval;
          car bigint := (select car_id from rental where id = new.rental_id);
          known_as text;
          other record;
          apart interval;
        begin
          if (old.status, old.rental_id) = (new.status, new.rental_id) then return null; end if;
          select duplicate_window into strict within from turn for update;
          for known_as in select distinct identifier from fitting where car_id = car loop
            for other in
              select * from line where identifier = known_as and starts_at
                between new.starts_at - within and greatest(new.starts_at + within, new.ends_at)
              union all
              select * from line where identifier = known_as and known_as <> new.identifier
                and ends_at > starts_at and tstzrange(starts_at, ends_at) @> new.starts_at
            loop
              continue when other.id = new.id or other.status <> 'passed_on' or other.kind <> new.kind;
              apart := greatest(other.starts_at - new.starts_at, new.starts_at - other.starts_at);
              if (other.issuer, other.identifier) = (new.issuer, new.identifier)
                or apart > least(within, interval '60 seconds')
              then
                continue when other.issuer = new.issuer
                  and plain_place(other.place) <> plain_place(new.place);
                continue when other.identifier = new.identifier
                  and (other.starts_at <> new.starts_at or other.amount <> new.amount);
                continue when apart > within
                  and (other.starts_at >= new.ends_at or new.starts_at >= other.ends_at);
              end if;
              continue when is_refunded(other.id, other.amount) or is_refunded(new.id, new.amount);
              continue when car <> (select car_id from rental where id = other.rental_id);
              continue when exists (
                select 1 from decision where line_id = new.id and rental_id = new.rental_id
                  and action = 'pass_on_as_separate');
              raise check_violation using constraint = 'charged_once';
            end loop;
          end loop;
          return null;
        end $$
        """,
    ),
    db.step(
      "create_withdrawal",
      """
        create table withdrawal (
          id bigserial primary key,
          line_id bigint not null unique,
          statement text not null,
          issuer text not null,
          reference text not null,
          kind text not null,
          identifier text not null,
          place text not null,
          starts_at timestamptz not null,
          ends_at timestamptz not null,
          amount numeric(9, 2) not null,
          refund_of text,
          withdrawn_by bigint not null references account,
          withdrawn_at timestamptz not null default now(),
          note text not null)
        """,
    ),
    db.step(
      "add_withdrawal_to_decision",
      """
        alter table decision
          alter line_id drop not null,
          add withdrawal_id bigint references withdrawal,
          add check ((line_id is null) = (withdrawal_id is not null))
        """,
    ),
    // Only a refund that has no charge may be withdrawn. Entries' foreign key also keeps any line
    // that has been on a bill.
    db_rules.on_delete("line_is_kept", "line", "old.amount < 0 and old.charge_id is null"),
    db.step(
      "add_needs_clerk",
      """
        alter table line
          add needs_clerk boolean not null default false,
          add check (status = 'pending' or not needs_clerk)
        """,
    ),
    // No charge stays passed on when the end of its rental or its fitting is moved to within the
    // margin, whoever had approved it.
    db.step(
      "approval_ends",
      """
        create function approval_ends() returns trigger language plpgsql as $$
        declare
          margin interval;
        begin
          select handover_margin into strict margin from turn for update;
          if tg_table_name = 'fitting' then
            perform 1 from line where identifier = new.identifier and status = 'passed_on'
              and amount >= 0 and starts_at >= new.fitted_at and starts_at < new.removed_at
              and ends_at >= new.removed_at - margin;
          else
            perform 1 from line where rental_id = new.id and status = 'passed_on'
              and amount >= 0 and ends_at >= new.returned_at - margin;
          end if;
          if found then raise check_violation using constraint = 'doubt_goes_to_a_clerk'; end if;
          return null;
        end $$;
        create constraint trigger approval_ends after update of removed_at on fitting
          deferrable initially deferred for each row
          when (old.removed_at is distinct from new.removed_at) execute function approval_ends();
        create constraint trigger approval_ends after update of returned_at on rental
          deferrable initially deferred for each row
          when (old.returned_at is distinct from new.returned_at) execute function approval_ends()
        """,
    ),
    db.step(
      "index_contested",
      """
        create index concurrently if not exists contested_by_time
          on line using gist (tstzrange(starts_at, ends_at, '[]'))
          where status in ('disputed', 'absorbed')
        """,
    ),
    // A shared line's rental_id and driver_id are the earlier ones, whose share is the rest of it.
    // Neither share is beyond the line's amount, so a refund never raises a driver's part.
    db.step(
      "add_later_share",
      """
        alter table line
          add later_rental_id bigint,
          add later_driver_id bigint,
          add later_amount numeric(9, 2),
          add handover_at timestamptz,
          add foreign key (later_driver_id, later_rental_id) references rental (driver_id, id) match full,
          add check (later_rental_id is null or rental_id is not null),
          add check (num_nulls(later_rental_id, later_amount, handover_at) in (0, 3)),
          add constraint share_within_amount
            check (later_amount between least(amount, 0) and greatest(amount, 0));
        create index line_by_later_rental on line (later_rental_id) where later_rental_id is not null;
        create index line_by_later_driver on line (later_driver_id, id) where later_driver_id is not null
        """,
    ),
    // The bills hold all of a line that's passed on, each driver has just their own shares of it,
    // and they hold nothing else.
    db_rules.always(
      "billed_in_full_by_share",
      "line",
      """
        case when status = 'passed_on' then amount else 0 end
          = (select coalesce(sum(entry.amount), 0) from entry where entry.line_id = line.id)
        and not exists (
          select 1 from entry where entry.line_id = line.id
          group by entry.driver_id
          having sum(entry.amount) <> case when line.status <> 'passed_on' then 0 else
            case when entry.driver_id = line.driver_id
              then line.amount - coalesce(line.later_amount, 0) else 0 end
            + case when entry.driver_id = line.later_driver_id then line.later_amount else 0 end end)
        """,
    ),
    db_rules.drop("billed_in_full"),
    // A driver is charged only for time within their own signed rental of that car.
    db_rules.always(
      "within_signed_rentals",
      "line",
      """
        status <> 'passed_on' or amount < 0 or (
          exists (
            select 1 from rental join fitting on fitting.car_id = rental.car_id
            where rental.id = line.rental_id and fitting.identifier = line.identifier
              and rental.pickup_signed_at is not null and rental.canceled_at is null
              and rental.picked_up_at <= line.starts_at and line.starts_at < rental.returned_at
              and coalesce(line.handover_at, line.ends_at) <= rental.returned_at
              and tstzrange(fitting.fitted_at, fitting.removed_at) @> line.starts_at
              and (fitting.removed_at is null or line.ends_at <= fitting.removed_at))
          and (later_rental_id is null or exists (
            select 1 from rental earlier join rental later on later.car_id = earlier.car_id
            where earlier.id = line.rental_id and later.id = line.later_rental_id
              and later.pickup_signed_at is not null and later.canceled_at is null
              and earlier.returned_at = line.handover_at and later.picked_up_at = line.handover_at
              and line.handover_at < line.ends_at and line.ends_at <= later.returned_at)))
        """,
    ),
    db_rules.drop("within_signed_rental"),
    // A refund goes to whoever bore the original charge, and is shared if that is.
    db_rules.always(
      "refund_follows_shares",
      "line",
      """
        charge_id is null or exists (
          select 1 from line charge
          where charge.id = line.charge_id and charge.amount >= 0 and charge.status = line.status
            and charge.rental_id is not distinct from line.rental_id
            and charge.later_rental_id is not distinct from line.later_rental_id)
        """,
    ),
    db_rules.drop("refund_follows_charge"),
    // The later driver bears their time's part of what's left of a charge, rounded toward zero.
    // It's a plain trigger, so that it costs other lines nothing.
    db.step(
      "shared_by_time",
      """
        create function shared_by_time() returns trigger language plpgsql as $$
        declare
          charge record;
        begin
          perform 1 from turn for update;
          select * into charge from line where id = coalesce(new.charge_id, new.id);
          if (
            select 100 * (charge.later_amount + coalesce(sum(later_amount), 0)) <> div(
              100 * (charge.amount + coalesce(sum(amount), 0))
                * extract(epoch from charge.ends_at - charge.handover_at),
              extract(epoch from charge.ends_at - charge.starts_at))
            from line where charge_id = charge.id)
          then raise check_violation using constraint = 'shared_by_time'; end if;
          return null;
        end $$;
        create constraint trigger shared_by_time after insert or update on line
          deferrable initially deferred for each row
          when (new.later_rental_id is not null) execute function shared_by_time()
        """,
    ),
    db.step(
      "add_later_rental_to_decision",
      "alter table decision add later_rental_id bigint references rental",
    ),
    // Nothing is shared unless a clerk has shared it between those two rentals.
    db.step(
      "shared_by_a_clerk",
      """
        create function shared_by_a_clerk() returns trigger language plpgsql as $$
        begin
          perform 1 from decision where line_id = new.id
            and rental_id = new.rental_id and later_rental_id = new.later_rental_id;
          if not found then raise check_violation using constraint = 'doubt_goes_to_a_clerk'; end if;
          return null;
        end $$;
        create constraint trigger shared_by_a_clerk after insert or update on line
          deferrable initially deferred for each row
          when (new.later_rental_id is not null and new.amount >= 0) execute function shared_by_a_clerk()
        """,
    ),
    // A clerk may also call a line separate when they share it. Only the last `continue` is new.
    db.step(
      "charged_once_if_shared",
      """
        create or replace function charged_once() returns trigger language plpgsql as $$
        declare
          within interval;
          car bigint := (select car_id from rental where id = new.rental_id);
          known_as text;
          other record;
          apart interval;
        begin
          if (old.status, old.rental_id) = (new.status, new.rental_id) then return null; end if;
          select duplicate_window into strict within from turn for update;
          for known_as in select distinct identifier from fitting where car_id = car loop
            for other in
              select * from line where identifier = known_as and starts_at
                between new.starts_at - within and greatest(new.starts_at + within, new.ends_at)
              union all
              select * from line where identifier = known_as and known_as <> new.identifier
                and ends_at > starts_at and tstzrange(starts_at, ends_at) @> new.starts_at
            loop
              continue when other.id = new.id or other.status <> 'passed_on' or other.kind <> new.kind;
              apart := greatest(other.starts_at - new.starts_at, new.starts_at - other.starts_at);
              if (other.issuer, other.identifier) = (new.issuer, new.identifier)
                or apart > least(within, interval '60 seconds')
              then
                continue when other.issuer = new.issuer
                  and plain_place(other.place) <> plain_place(new.place);
                continue when other.identifier = new.identifier
                  and (other.starts_at <> new.starts_at or other.amount <> new.amount);
                continue when apart > within
                  and (other.starts_at >= new.ends_at or new.starts_at >= other.ends_at);
              end if;
              continue when is_refunded(other.id, other.amount) or is_refunded(new.id, new.amount);
              continue when car <> (select car_id from rental where id = other.rental_id);
              continue when exists (
                select 1 from decision where line_id = new.id and rental_id = new.rental_id
                  and later_rental_id is not distinct from new.later_rental_id
                  and action in ('pass_on_as_separate', 'share_as_separate'));
              raise check_violation using constraint = 'charged_once';
            end loop;
          end loop;
          return null;
        end $$
        """,
    ),
    // approval_ends also knows a shared line's later rental.
    db.step(
      "shared_approval_ends",
      """
        create or replace function approval_ends() returns trigger language plpgsql as $$
        declare
          margin interval;
        begin
          select handover_margin into strict margin from turn for update;
          if tg_table_name = 'fitting' then
            perform 1 from line where identifier = new.identifier and status = 'passed_on'
              and amount >= 0 and starts_at >= new.fitted_at and starts_at < new.removed_at
              and ends_at >= new.removed_at - margin;
          else
            perform 1 from line where (rental_id = new.id or later_rental_id = new.id)
              and status = 'passed_on' and amount >= 0 and ends_at >= new.returned_at - margin;
          end if;
          if found then raise check_violation using constraint = 'doubt_goes_to_a_clerk'; end if;
          return null;
        end $$
        """,
    ),
    // Nobody is charged for a session whose end is unknown, unless a clerk has passed it on under
    // that rental. Nothing says which of the older lines came with no end, so none counts as one.
    db.step(
      "unknown_end_goes_to_a_clerk",
      """
        alter table line add is_end_unknown boolean not null default false;
        create function unknown_end_goes_to_a_clerk() returns trigger language plpgsql as $$
        begin
          perform 1 from decision where line_id = new.id and rental_id = new.rental_id;
          if not found then raise check_violation using constraint = 'doubt_goes_to_a_clerk'; end if;
          return null;
        end $$;
        create constraint trigger unknown_end_goes_to_a_clerk after insert or update on line
          deferrable initially deferred for each row
          when (new.status = 'passed_on' and new.is_end_unknown)
          execute function unknown_end_goes_to_a_clerk()
        """,
    ),
    // For charged_once, a charge for 0.00 counts as refunded only if it has a refund. It also asks
    // this of refunds, which hold up nothing.
    db.step(
      "refunded_needs_a_refund",
      """
        create or replace function is_refunded(charge bigint, billed numeric) returns boolean
        language plpgsql as $$
        begin
          return billed < 0
            or coalesce(billed + (select sum(amount) from line where charge_id = charge) <= 0, false);
        end $$
        """,
    ),
  ]
}

// Puts a conflict that one of the constraints above found into words for the caller.
pub fn explain(e: error.Error) -> error.Error {
  // No request should get as far as one of our own triggers, so that's a bug and not a bad request.
  if e.cause is :constraint(rule)
      and rule is "charged_once" | "doubt_goes_to_a_clerk" | "shared_by_time"
        | "share_within_amount" {
    return error.new(500, "A line was about to be passed on against the rules.")
  }

  :duplicate(constraint) = e.cause else return e
  match constraint {
    "car_name" => error.conflict("Another car has that name.", "name_taken")
    "one_car_at_a_time" => error.conflict("That plate or tag was already on a car then.", "overlap")
    "one_driver_at_a_time" => error.conflict("Another rental has the car then.", "overlap")
    "dispute_once" => error.conflict("You've already disputed that line.", "already_disputed")
    else => e
  }
}
