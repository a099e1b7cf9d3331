// The lines of issuers' statements, and the routes that show them.
import error
import json { Json }
import sql { Row }
import server/db { Page, Tx }
import server/http
import server/owned
import server/row_ids { Id }
import server/verbs { Verbs }
import ./access { Lines, User }
import ./holds { Hold }
import ./identifier { Identifier }
import ./ledger { Standing, Status }
import ./matching { Event }
import ./shown
import ./spelling

pub fn add_routes(edit router: http.Router<Text>) {
  router.read("GET /lines", list_lines)
  router.query("GET /lines/:id", show_line)
}

// The fleet has one currency.
pub type Money = Decimal(2)
pub type Amount = Money where -1_000_000 <= it <= 1_000_000

pub type Kind = toll | parking | charging
pub Kind is Json
pub Kind is Row

// What an issuer says on a line. It never changes once it's loaded.
pub data Details {
  issuer: Text,
  reference: Text,  // The issuer's own number for the line.
  kind: Kind,
  identifier: Identifier,
  place: Text,
  starts_at: Moment,
  ends_at: Moment,
  amount: Amount,    // A refund's is negative.
  refund_of: Text?,  // The reference of the charge that a refund is for, if the issuer gave it.
}

pub Details is Json
pub Details is Row

pub data Line is Row {
  id: Id<Lines>,
  statement: Text,
  details: Details,
  standing: Standing,
  charge_id: Id<Lines>?,  // The charge that a refund has been linked to.
  // It's a charge for parking or charging that came with no end, so `ends_at` is only its start.
  is_end_unknown: Bool,
}

pub fn Line.is_refund(self) -> Bool { @details.amount < 0 }

pub fn Line.event(self) -> Event {
  // The claims about who's charged call this too, so it has its own.
  claim result.identifier == @details.identifier
  claim result.starts_at == @details.starts_at and result.ends_at == @details.ends_at

  Details { identifier, starts_at, ends_at, .. } = @details
  Event { identifier, starts_at, ends_at }
}

// Keeps the lines of an issuer, however that's spelled, and of a statement, where those are given.
pub fn loaded_from(
  take among: sql.Rows<Lines>,
  issuer: Str?,
  statement: Str? = none,
) -> sql.Rows<Lines> {
  var rows = among
  if issuer is some(name) { rows = rows.where("issuer = {spelling.key(name)}") }
  if statement is some(name) { rows = rows.where("statement = {name}") }
  rows
}

data Filter is http.Query {
  status: Status? = none,
  hold: Hold? = none,
  driver_id: Int? = none,
  issuer: Text? = none,
  statement: Text? = none,
  reference: Text? = none,
  identifier: Identifier? = none,
}

fn list_lines(user: User, filter: Filter, paging: owned.Wanted<200>) -> Page<shown.Line> {
  claim if succeeds {
    every line in result.items { shown.may_see(user, line) }
  }

  var rows = match filter.driver_id {
    some(id) => access.lines_of_driver(user, Id(id))
    none => access.lines_seen_by(user)
  }

  if filter.status is some(status) { rows = rows.where("status = {status}") }
  if filter.hold is some(hold) { rows = rows.where("hold = {hold}") }
  rows = loaded_from(rows, filter.issuer, filter.statement)
  if filter.reference is some(reference) { rows = rows.where("reference = {reference}") }
  if filter.identifier is some(wanted) { rows = rows.where("identifier = {wanted}") }
  page = db.page<Line>(rows, "id", paging.page())
  var items = List<shown.Line>()
  for line in page.items { items.push(shown.to(user, line)) }
  Page { items, next: page.next }
}

fn show_line(user: User, edit tx: Tx, id: Id<Lines>) -> shown.Line {
  claim if succeeds { shown.may_see(user, result) }

  shown.to(user, error.found(tx.find<Line>(access.lines_seen_by(user), id)))
}
