// Who is calling, and which rows they may reach. A statement takes each table from one of these
// functions, so a handler can't forget whose rows it's reading.

import error
import json { Json }
import keys
import sql { Row }
import server/auth
import server/db { Tx }
import server/http
import server/row
import server/row_ids { Id }
import server/tables
import server/verbs
import ./policy

// ## Callers

// In order of rank, since the library knows a role by its number.
pub type Role = driver | clerk | admin
pub Role is Json
pub Role is Row

// Anyone who's signed in.
pub type User = http.MaybeStaff<Text>

// A clerk or an admin.
pub type Clerk = http.Staff<Text>

// Only an admin hands out tokens, since whoever has a driver's token can sign for that driver.
pub type Admin = verbs.HasRole<Text, 2>

expect Int(Role.admin) == 2

fn account_id(signed_in_as: Str) -> Id<Accounts> {
  Id<Accounts>(signed_in_as.to_int() else panic("sign_in only gives out the ids of accounts"))
}

pub fn account_of(user: User) -> Id<Accounts> { account_id(user.caller.id) }
pub fn account_of_clerk(clerk: Clerk) -> Id<Accounts> { account_id(clerk.id) }

// A statement's rows are already narrowed to the caller's, but a proof can't see that. So a handler
// also passes each row's driver here, and a slip in its SQL is then a 500 and not a leak.
pub fn check_may_see(user: User, driver_id: Id<Accounts>?) {
  claim succeeds == may_see(user, driver_id)

  if not is_for(user, driver_id) {
    fail error.new(500, "A statement found a row that isn't the caller's.")
  }
}

// Says whether the caller may see what's this driver's.
pub fn is_for(user: User, driver_id: Id<Accounts>?) -> Bool {
  claim result == may_see(user, driver_id)

  user.staff is not none or driver_id == account_of(user)
}

pub spec fn may_see(user: User, driver_id: Id<Accounts>?) -> Bool {
  user.staff is not none or (driver_id is some(driver) and user.caller.id.to_int() == driver.value)
}

// The first migration adds this account.
const admin_id: Str = "1"

pub fn is_first_admin(id: Id<Accounts>) -> Bool { id == account_id(admin_id) }

data TokenOwner is Row { id: Int, role: Role }

// The first admin's token is a setting. Every other is stored, as its hash.
pub fn sign_in(request: http.SignInRequest, admin_token: keys.Key) -> auth.SignIn<Text> {
  proof = auth.verify_key("ADMIN_TOKEN", request.bearer(), admin_token) catch e {
    return auth.key_unavailable(e)
  }

  if proof is not none {
    return auth.by_proof_lookup(proof, _ => :found(copy admin_id, Int(Role.admin)))
  }

  auth.by_hash(request.bearer(), hash => {
    owner = Accounts.whole().find_by_token<TokenOwner>("token_hash", hash) else return :unknown
    :found("{owner.id}", Int(owner.role))
  })
}

// ## Taking turns
// Writes that bear on who pays take turns, across all copies of the server. Their handlers take one
// of these callers, which holds a lock from before the handler's first read until it commits. With
// serializable transactions instead, a long statement kept losing to the day's handovers.

type Turns {}
Turns is tables.Shared { name = "turn" }

pub fn wait_for_turn(edit tx: Tx) {
  _ = row.required(tx.one<Int>("select id from {Turns.rows()} for update"))
}

// Tells the database's rules which settings this turn goes by, since copies of the server may
// differ.
pub fn record_settings(edit tx: Tx) {
  fleet = policy.current()
  (margin, window) = (fleet.handover_margin, fleet.duplicate_window)
  tx.execute("""
    update {Turns.rows()} set handover_margin = {margin}, duplicate_window = {window}
    where handover_margin <> {margin} or duplicate_window <> {window}
    """)
}

pub check ClerkInTurn { pub clerk: Clerk }

pub ClerkInTurn is verbs.Caller<Text> {
  checks = ["turn"]
  never_refuses = true  // Otherwise it would also run ahead of a large body, where it can't lock.
  fn admit(take by: Clerk, _given: (), edit tx: Tx) -> ClerkInTurn {
    wait_for_turn(edit tx)
    ClerkInTurn { clerk: by }
  }
}

pub check AdminInTurn { pub clerk: Clerk }

pub AdminInTurn is verbs.Caller<Text> {
  checks = ["turn"]
  role = Int(Role.admin)
  never_refuses = true
  fn admit(take by: Clerk, _given: (), edit tx: Tx) -> AdminInTurn {
    wait_for_turn(edit tx)
    AdminInTurn { clerk: by }
  }
}

pub check UserInTurn { pub user: User }

pub UserInTurn is verbs.Caller<Text> {
  checks = ["turn"]
  never_refuses = true
  fn admit(take by: User, _given: (), edit tx: Tx) -> UserInTurn {
    wait_for_turn(edit tx)
    UserInTurn { user: by }
  }
}

// ## Tables

pub type Table<T> = sql.Writable<T, sql.Everyone>

pub type Accounts {}

Accounts is tables.Shared {
  name = "account"
  fixed = ["role"]
}

pub Accounts is row_ids.Table {
  Key = Int
  fn column() -> row_ids.Column { Accounts.whole().ids_in("id") }
}

pub fn accounts(_: Clerk) -> sql.Rows<Accounts> { Accounts.rows().read_only() }
pub fn accounts_to_manage(_: Admin) -> Table<Accounts> { Accounts.rows() }

pub fn drivers_seen_by(user: User) -> sql.Rows<Accounts> {
  drivers = Accounts.rows().where("role = 'driver'").read_only()
  if user.staff is not none { drivers } else { drivers.where("id = {account_of(user)}") }
}

pub type Cars {}
Cars is tables.Shared { name = "car" }

pub Cars is row_ids.Table {
  Key = Int
  fn column() -> row_ids.Column { Cars.whole().ids_in("id") }
}

pub fn cars(_: Clerk) -> Table<Cars> { Cars.rows() }

pub type Fittings {}

Fittings is tables.Shared {
  name = "fitting"
  fixed = ["car_id", "identifier", "fitted_at"]
}

pub Fittings is row_ids.Table {
  Key = Int
  fn column() -> row_ids.Column { Fittings.whole().ids_in("id") }
}

pub fn fittings(_: ClerkInTurn) -> Table<Fittings> { Fittings.rows() }
pub fn fittings_to_read(_: Clerk) -> sql.Rows<Fittings> { Fittings.rows().read_only() }

pub type Rentals {}

Rentals is tables.Shared {
  name = "rental"
  fixed = ["car_id", "driver_id", "picked_up_at"]
}

pub Rentals is row_ids.Table {
  Key = Int
  fn column() -> row_ids.Column { Rentals.whole().ids_in("id") }
}

pub fn rentals(_: ClerkInTurn) -> Table<Rentals> { Rentals.rows() }

// Staff have no rentals, so they can't sign any.
pub fn rentals_to_sign(turn: UserInTurn) -> Table<Rentals> {
  Rentals.rows().where("driver_id = {account_of(turn.user)}")
}

pub fn rentals_seen_by(user: User) -> sql.Rows<Rentals> {
  all = Rentals.rows().read_only()
  if user.staff is not none { all } else { all.where("driver_id = {account_of(user)}") }
}

pub type Lines {}

Lines is tables.Shared {
  name = "line"
  fixed = [
    "issuer", "statement", "reference", "kind", "identifier", "place", "starts_at", "ends_at",
    "amount", "refund_of", "is_end_unknown",
  ]
}

pub Lines is row_ids.Table {
  Key = Int
  fn column() -> row_ids.Column { Lines.whole().ids_in("id") }
}

pub fn lines(_: ClerkInTurn) -> Table<Lines> { Lines.rows() }
pub fn lines_to_withdraw(_: AdminInTurn) -> Table<Lines> { Lines.rows() }
pub fn lines_to_read(_: Clerk) -> sql.Rows<Lines> { Lines.rows().read_only() }

fn lines_of(driver_id: Id<Accounts>) -> sql.Rows<Lines> {
  Lines.rows().read_only().where_any(["driver_id = {driver_id}", "later_driver_id = {driver_id}"])
}

// The lines that are the driver's now, in full or in part.
pub fn own_lines(user: User) -> sql.Rows<Lines> { lines_of(account_of(user)) }

// A driver finds none of another's, even those that they share, since that would say who it is.
pub fn lines_of_driver(user: User, driver_id: Id<Accounts>) -> sql.Rows<Lines> {
  lines_of(driver_id).where("{is_for(user, driver_id)}")
}

pub fn lines_seen_by(user: User) -> sql.Rows<Lines> {
  if user.staff is some(clerk) { lines_to_read(clerk) } else { own_lines(user) }
}

pub type Entries {}

Entries is tables.Shared {
  name = "entry"
  fixed = ["line_id", "driver_id", "amount", "week"]
}

pub fn entries_seen_by(user: User) -> sql.Rows<Entries> {
  entries = Entries.rows().read_only()
  if user.staff is not none { return entries }
  entries.where("driver_id = {account_of(user)}")
}

// A line may have gone to someone else since, so show only its details.
pub fn lines_billed_to(user: User) -> sql.Rows<Lines> {
  Lines.rows()
    .where("exists (select 1 from {entries_seen_by(user)} billed where billed.line_id = line.id)")
    .read_only()
}

pub type IssuedWeeks {}

IssuedWeeks is tables.Shared {
  name = "issued_week"
  fixed = ["week"]
}

pub fn issued_weeks() -> sql.Rows<IssuedWeeks> { IssuedWeeks.rows().read_only() }
pub fn weeks_to_issue(_: ClerkInTurn) -> Table<IssuedWeeks> { IssuedWeeks.rows() }

pub type Decisions {}
Decisions is tables.Shared { name = "decision" }

pub fn decisions(_: ClerkInTurn) -> Table<Decisions> { Decisions.rows() }
pub fn decisions_to_move(_: AdminInTurn) -> Table<Decisions> { Decisions.rows() }
pub fn decisions_to_read(_: Clerk) -> sql.Rows<Decisions> { Decisions.rows().read_only() }

pub type Withdrawals {}
Withdrawals is tables.Shared { name = "withdrawal" }

pub Withdrawals is row_ids.Table {
  Key = Int
  fn column() -> row_ids.Column { Withdrawals.whole().ids_in("id") }
}

pub fn withdrawals(_: AdminInTurn) -> Table<Withdrawals> { Withdrawals.rows() }
pub fn withdrawals_to_read(_: Clerk) -> sql.Rows<Withdrawals> { Withdrawals.rows().read_only() }

pub type Disputes {}

Disputes is tables.Shared {
  name = "dispute"
  fixed = ["line_id", "rental_id", "driver_id", "reason"]
}

pub Disputes is row_ids.Table {
  Key = Int
  fn column() -> row_ids.Column { Disputes.whole().ids_in("id") }
}

pub fn disputes(_: ClerkInTurn) -> Table<Disputes> { Disputes.rows() }

pub fn own_disputes(turn: UserInTurn) -> Table<Disputes> {
  Disputes.rows().restrict_to("driver_id = {account_of(turn.user)}")
}

pub fn disputes_seen_by(user: User) -> sql.Rows<Disputes> {
  all = Disputes.rows().read_only()
  if user.staff is not none { all } else { all.where("driver_id = {account_of(user)}") }
}

// ## Everyone's rows
// Matching needs these whoever set it off, even a driver. package.stet says who may call them.

pub fn every_fitting() -> sql.Rows<Fittings> { Fittings.rows().read_only() }
pub fn every_rental() -> sql.Rows<Rentals> { Rentals.rows().read_only() }
pub fn every_line() -> sql.Rows<Lines> { Lines.rows().read_only() }
pub fn every_decision() -> sql.Rows<Decisions> { Decisions.rows().read_only() }
pub fn every_dispute() -> sql.Rows<Disputes> { Disputes.rows().read_only() }
pub fn every_line_to_move() -> Table<Lines> { Lines.rows() }
pub fn every_entry() -> Table<Entries> { Entries.rows() }
