// The tables, and the rules that the database keeps whichever route writes to them.
import error
import server/db
import server/idempotency_sql

pub type Migrations {}

// At startup the server runs any of these that it hasn't run before. To change a table, add a step
// at the end, and never edit one that has run.
pub Migrations is db.Schema {
  steps = [
    db.app_id("49f605e965aa7a37"),
    idempotency_sql.create_table,
    db.step(
      "create_account",
      """
        create table account (
          id bigserial primary key,
          name text not null,
          role text not null check (role in ('driver', 'clerk', 'admin')),
          token_hash bytea unique);
        insert into account (name, role) values ('admin', 'admin')
        """,
    ),
    db.step(
      "create_car_and_fitting",
      """
        create extension if not exists btree_gist;
        create table car (id bigserial primary key, name text not null constraint car_name unique);
        create table fitting (
          id bigserial primary key,
          car_id bigint not null references car,
          identifier text not null,
          fitted_at timestamptz not null,
          removed_at timestamptz check (removed_at > fitted_at),
          constraint one_car_at_a_time
            exclude using gist (identifier with =, tstzrange(fitted_at, removed_at) with &&));
        create index fitting_by_identifier on fitting (identifier, fitted_at);
        create index fitting_by_car on fitting (car_id)
        """,
    ),
  ]
}

// Puts a conflict that one of the constraints above found into words for the caller.
pub fn explain(e: error.Error) -> error.Error {
  :duplicate(constraint) = e.cause else return e
  match constraint {
    "car_name" => error.conflict("Another car has that name.", "name_taken")
    "one_car_at_a_time" => error.conflict("That plate or tag was already on a car then.", "overlap")
    else => e
  }
}
