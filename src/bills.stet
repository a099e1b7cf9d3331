// A driver's weekly bill is the entries that were posted to them in that week. Entries are only
// ever added, so a charge is undone by a credit.
import error
import json { Json }
import sql { Row }
import time { Date }
import server/db { Page, Tx }
import server/http
import server/owned
import server/row
import server/row_ids { Id }
import server/verbs { Verbs }
import ./access { Accounts, ClerkInTurn, Lines, User }
import ./ledger { Posting }
import ./lines { Details, Money }
import ./policy

pub fn add_routes(edit router: http.Router<Text>) {
  router.read("GET /bills", list_bills)
  router.query("GET /drivers/:driver_id/bills/:week", show_bill)
  router.change("POST /weeks/:week/issue", issue)
}

// A week is named by its Monday.
fn this_week() -> Date {
  policy.current().time_zone.to_local(Clock.now()).date.monday()
}

// Postgres has no year 0.
fn check_names_a_week(date: Date) {
  if date.weekday() != 1 or date.year == 0 { fail error.not_found() }
}

// The entry goes on this week's bill. If that has been issued, as by a copy of the server whose
// clock is ahead, it goes on the first that hasn't.
pub fn post(edit tx: Tx, line_id: Id<Lines>, posting: Posting) {
  tx.execute("""
    insert into {access.every_entry()} (line_id, driver_id, amount, week)
    values ({line_id}, {posting.driver_id}, {posting.amount},
      greatest({this_week()}::date, (select max(issued.week) + 7 from {access.issued_weeks()} issued)))
    """)
}

// Makes everyone's bills final, for a week that has ended and for all those before it.
fn issue(turn: ClerkInTurn, edit tx: Tx, week: Date) {
  check_names_a_week(week)
  if week >= this_week() {
    fail error.conflict("That week hasn't ended.", "week_not_over")
  }

  tx.execute("""
    insert into {access.weeks_to_issue(turn)} (week) values ({week}) on conflict (week) do nothing
    """)
}

data Summary is Json, Row { driver_id: Id<Accounts>, week: Date, total: Money, is_issued: Bool }
data Filter is http.Query { driver_id: Int? = none, week: Date? = none }

fn list_bills(user: User, filter: Filter, paging: owned.Wanted<200>) -> Page<Summary> {
  claim if succeeds {
    every bill in result.items { access.may_see(user, bill.driver_id) }
  }

  var entries = access.entries_seen_by(user)
  if filter.driver_id is some(id) { entries = entries.where("driver_id = {id}") }
  if filter.week is some(week) { entries = entries.where("week = {week}") }
  summaries: sql.Rows<Summary> = """
    select driver_id, week, sum(amount) as total,
      exists (select 1 from {access.issued_weeks()} issued where issued.week >= entry.week) as is_issued
    from {entries} group by driver_id, week
    """
  page = db.page<Summary>(summaries, "week desc, driver_id desc", paging.page())
  for bill in page.items { access.check_may_see(user, bill.driver_id) }
  page
}

// `billed` is the line's amount, or the opposite if the line was taken off the driver.
data Entry is Row { line_id: Int, billed: Money, details: Details, billed_to: Id<Accounts>? = none }
Entry is Json { skip billed_to }

data Bill is Json {
  driver_id: Int,
  week: Date,
  total: Money,
  is_issued: Bool,
  entries: List<Entry>,
}

fn show_bill(user: User, edit tx: Tx, driver_id: Id<Accounts>, week: Date) -> Bill {
  claim if succeeds {
    every entry in result.entries { access.may_see(user, entry.billed_to) }
  }

  check_names_a_week(week)
  _ = error.found(
    tx.one<Int>("select id from {access.drivers_seen_by(user)} where id = {driver_id}")
  )
  entries = tx.all<Entry>("""
    select entry.line_id, entry.amount as billed, entry.driver_id as billed_to, line.*
    from {access.entries_seen_by(user)} join {access.lines_billed_to(user)} on line.id = entry.line_id
    where entry.driver_id = {driver_id} and entry.week = {week}
    order by entry.id
    """)
  for entry in entries { access.check_may_see(user, entry.billed_to) }
  is_issued = row.required(
    tx.one<Bool>("select exists (select 1 from {access.issued_weeks()} where week >= {week})")
  )
  Bill {
    driver_id: driver_id.value,
    week,
    total: entries.sum(entry => entry.billed),
    is_issued,
    entries,
  }
}
