// The lines of issuers' statements, and the routes that show them.
import error
import json { Json }
import sql { Row }
import server/db { Page, Tx }
import server/http
import server/owned
import server/row_ids { Id }
import server/verbs { Verbs }
import ./access { Clerk, Lines }
import ./identifier { Identifier }
import ./spelling

pub fn add_routes(edit router: http.Router<Text>) {
  router.read("GET /lines", list_lines)
  router.query("GET /lines/:id", show_line)
}

// The fleet has one currency.
pub type Money = Decimal(2)
pub type Amount = Money where -1_000_000 <= it <= 1_000_000

pub type Kind = toll | parking | charging
pub Kind is Json
pub Kind is Row

// What an issuer says on a line. It never changes once it's loaded.
pub data Details {
  issuer: Text,
  reference: Text,  // The issuer's own number for the line.
  kind: Kind,
  identifier: Identifier,
  place: Text,
  starts_at: Moment,
  ends_at: Moment,
  amount: Amount,
}

pub Details is Json
pub Details is Row

pub data Line is Json, Row { id: Id<Lines>, statement: Text, details: Details }

pub Line is row_ids.Searchable { skip details }

data Filter is http.Query {
  issuer: Text? = none,
  statement: Text? = none,
  reference: Text? = none,
  identifier: Identifier? = none,
}

fn list_lines(clerk: Clerk, filter: Filter, paging: owned.Wanted<200>) -> Page<Line> {
  var rows = access.lines(clerk)
  if filter.issuer is some(issuer) { rows = rows.where("issuer = {spelling.key(issuer)}") }
  if filter.statement is some(statement) { rows = rows.where("statement = {statement}") }
  if filter.reference is some(reference) { rows = rows.where("reference = {reference}") }
  if filter.identifier is some(wanted) { rows = rows.where("identifier = {wanted}") }
  db.page<Line>(rows, "id", paging.page())
}

fn show_line(clerk: Clerk, edit tx: Tx, id: Id<Lines>) -> Line {
  error.found(tx.find<Line>(access.lines(clerk), id))
}
