// The tables, and the order of all migrations. database/rules.stet has each rule that's in force.
import error
import server/db
import server/db_rules
import server/idempotency_sql
import ./database/rules
import ./database/superseded

pub type Migrations {}

// At startup the server runs any of these that it hasn't run before. To change a table, add a step
// at the end, and never edit one that has run.
pub Migrations is db.Schema {
  steps = [
    db.app_id("49f605e965aa7a37"),
    idempotency_sql.create_table,
    db.step(
      "create_account",
      """
        create table account (
          id bigserial primary key,
          name text not null,
          role text not null check (role in ('driver', 'clerk', 'admin')),
          token_hash bytea unique);
        insert into account (name, role) values ('admin', 'admin')
        """,
    ),
    db.step(
      "create_car_and_fitting",
      """
        create extension if not exists btree_gist;
        create table car (id bigserial primary key, name text not null constraint car_name unique);
        create table fitting (
          id bigserial primary key,
          car_id bigint not null references car,
          identifier text not null,
          fitted_at timestamptz not null,
          removed_at timestamptz check (removed_at > fitted_at),
          constraint one_car_at_a_time
            exclude using gist (identifier with =, tstzrange(fitted_at, removed_at) with &&));
        create index fitting_by_identifier on fitting (identifier, fitted_at);
        create index fitting_by_car on fitting (car_id)
        """,
    ),
    db.step(
      "create_rental",
      """
        create table rental (
          id bigserial primary key,
          car_id bigint not null references car,
          driver_id bigint not null references account,
          picked_up_at timestamptz not null,
          pickup_signed_at timestamptz,
          returned_at timestamptz check (returned_at > picked_up_at),
          return_signed_at timestamptz,
          canceled_at timestamptz,
          check (return_signed_at is null
            or (returned_at is not null and pickup_signed_at is not null)),
          unique (driver_id, id),
          constraint one_driver_at_a_time
            exclude using gist (car_id with =, tstzrange(picked_up_at, returned_at) with &&)
            where (canceled_at is null));
        create index rental_by_car on rental (car_id, id)
        """,
    ),
    rules.signed_sheet_is_final,
    db.step(
      "create_line",
      """
        create table line (
          id bigserial primary key,
          issuer text not null,
          statement text not null,
          reference text not null,
          kind text not null,
          identifier text not null,
          place text not null,
          starts_at timestamptz not null,
          ends_at timestamptz not null check (ends_at >= starts_at),
          amount numeric(9, 2) not null,
          constraint loaded_once unique (issuer, reference));
        create index line_by_identifier on line (identifier, starts_at);
        create index line_by_statement on line (statement, id)
        """,
    ),
    db.step(
      "add_standing_and_entry",
      """
        alter table line
          add status text not null check (status in ('pending', 'passed_on', 'disputed', 'absorbed')),
          add hold text,
          add rental_id bigint,
          add driver_id bigint,
          add foreign key (driver_id, rental_id) references rental (driver_id, id) match full,
          add check ((hold is not null) = (status = 'pending')),
          add check ((driver_id is not null) = (status in ('passed_on', 'disputed')));
        create index line_by_status on line (status, id);
        create index line_by_rental on line (rental_id);
        create index line_by_driver on line (driver_id, id);
        create table entry (
          id bigserial primary key,
          line_id bigint not null references line,
          driver_id bigint not null references account,
          amount numeric(9, 2) not null,
          week date not null check (extract(isodow from week) = 1));
        create index entry_by_line on entry (line_id, driver_id);
        create index entry_by_bill on entry (driver_id, week, id)
        """,
    ),
    superseded.billed_in_full,
    db.step(
      "create_issued_week",
      """
        create table issued_week (week date primary key);
        create index entry_by_week on entry (week, driver_id)
        """,
    ),
    rules.issued_bill_is_final,
    rules.entry_is_final,
    rules.entry_is_kept,
    superseded.within_signed_rental,
    db.step(
      "add_duplicate_of",
      """
        alter table line
          add duplicate_of bigint references line,
          add check ((duplicate_of is not null) = (hold is not distinct from 'duplicate'))
        """,
    ),
    db.step(
      "create_decision",
      """
        create table decision (
          id bigserial primary key,
          line_id bigint not null references line,
          clerk_id bigint not null references account,
          decided_at timestamptz not null default now(),
          action text not null,
          rental_id bigint references rental,
          note text not null);
        create index decision_by_line on decision (line_id, id)
        """,
    ),
    db.step(
      "add_refunds",
      """
        alter table line
          add refund_of text check (refund_of is null or amount < 0),
          add charge_id bigint references line check (charge_id is null or amount < 0),
          add check (amount >= 0 or charge_id is not null or driver_id is null);
        create index line_by_charge on line (charge_id) where charge_id is not null;
        create index line_by_original on line (duplicate_of) where duplicate_of is not null;
        create index unlinked_refund on line (issuer, refund_of) where amount < 0 and charge_id is null
        """,
    ),
    superseded.refund_follows_charge,
    db.step(
      "create_dispute",
      """
        create table dispute (
          id bigserial primary key,
          line_id bigint not null references line,
          rental_id bigint not null,
          driver_id bigint not null,
          reason text not null,
          opened_at timestamptz not null default now(),
          status text not null default 'open' check (status in ('open', 'upheld', 'rejected')),
          ruled_by bigint references account,
          ruled_at timestamptz,
          answer text,
          foreign key (driver_id, rental_id) references rental (driver_id, id));
        create unique index dispute_once on dispute (line_id, rental_id) where status <> 'upheld';
        create index dispute_by_line on dispute (line_id);
        create index dispute_by_driver on dispute (driver_id, id);
        create index dispute_by_status on dispute (status, id)
        """,
    ),
    rules.disputed_while_open,
    db.step(
      "create_turn",
      """
        create table turn (id bigint primary key);
        insert into turn values (1)
        """,
    ),
    db.step(
      "add_settings_to_turn",
      """
        alter table turn
          add handover_margin interval not null default '0',
          add duplicate_window interval not null default '0'
        """,
    ),
    superseded.first_charged_once,
    rules.doubt_goes_to_a_clerk,
    rules.issued_week_is_final,
    rules.issued_week_is_kept,
    rules.line_is_final,
    rules.link_is_final,
    rules.signature_is_final,
    rules.first_admin_has_no_stored_token,
    db.step(
      "index_sessions",
      """
        create index concurrently if not exists session_by_identifier
          on line using gist (identifier, tstzrange(starts_at, ends_at)) where ends_at > starts_at
        """,
    ),
    superseded.second_charged_once,
    db.step(
      "create_withdrawal",
      """
        create table withdrawal (
          id bigserial primary key,
          line_id bigint not null unique,
          statement text not null,
          issuer text not null,
          reference text not null,
          kind text not null,
          identifier text not null,
          place text not null,
          starts_at timestamptz not null,
          ends_at timestamptz not null,
          amount numeric(9, 2) not null,
          refund_of text,
          withdrawn_by bigint not null references account,
          withdrawn_at timestamptz not null default now(),
          note text not null)
        """,
    ),
    db.step(
      "add_withdrawal_to_decision",
      """
        alter table decision
          alter line_id drop not null,
          add withdrawal_id bigint references withdrawal,
          add check ((line_id is null) = (withdrawal_id is not null))
        """,
    ),
    rules.line_is_kept,
    db.step(
      "add_needs_clerk",
      """
        alter table line
          add needs_clerk boolean not null default false,
          add check (status = 'pending' or not needs_clerk)
        """,
    ),
    superseded.first_approval_ends,
    db.step(
      "index_contested",
      """
        create index concurrently if not exists contested_by_time
          on line using gist (tstzrange(starts_at, ends_at, '[]'))
          where status in ('disputed', 'absorbed')
        """,
    ),
    // A shared line's rental_id and driver_id are the earlier ones, whose share is the rest of it.
    // Neither share is beyond the line's amount, so a refund never raises a driver's part.
    db.step(
      "add_later_share",
      """
        alter table line
          add later_rental_id bigint,
          add later_driver_id bigint,
          add later_amount numeric(9, 2),
          add handover_at timestamptz,
          add foreign key (later_driver_id, later_rental_id) references rental (driver_id, id) match full,
          add check (later_rental_id is null or rental_id is not null),
          add check (num_nulls(later_rental_id, later_amount, handover_at) in (0, 3)),
          add constraint share_within_amount
            check (later_amount between least(amount, 0) and greatest(amount, 0));
        create index line_by_later_rental on line (later_rental_id) where later_rental_id is not null;
        create index line_by_later_driver on line (later_driver_id, id) where later_driver_id is not null
        """,
    ),
    rules.billed_in_full_by_share,
    db_rules.drop("billed_in_full"),
    rules.within_signed_rentals,
    db_rules.drop("within_signed_rental"),
    rules.refund_follows_shares,
    db_rules.drop("refund_follows_charge"),
    rules.shared_by_time,
    db.step(
      "add_later_rental_to_decision",
      "alter table decision add later_rental_id bigint references rental",
    ),
    rules.shared_by_a_clerk,
    rules.charged_once,
    rules.approval_ends,
    rules.unknown_end_goes_to_a_clerk,  // It also adds the column line.is_end_unknown.
    rules.is_refunded,
  ]
}

// Puts a conflict that one of the tables' constraints found into words for the caller.
pub fn explain(e: error.Error) -> error.Error {
  // No request should get as far as one of our own triggers, so that's a bug and not a bad request.
  if e.cause is :constraint(rule)
      and rule is "charged_once" | "doubt_goes_to_a_clerk" | "shared_by_time"
        | "share_within_amount" {
    return error.new(500, "A line was about to be passed on against the rules.")
  }

  :duplicate(constraint) = e.cause else return e
  match constraint {
    "car_name" => error.conflict("Another car has that name.", "name_taken")
    "one_car_at_a_time" => error.conflict("That plate or tag was already on a car then.", "overlap")
    "one_driver_at_a_time" => error.conflict("Another rental has the car then.", "overlap")
    "dispute_once" => error.conflict("You've already disputed that line.", "already_disputed")
    else => e
  }
}
