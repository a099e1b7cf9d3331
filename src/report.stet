// What the office has paid to issuers, and how much of that it hasn't recovered from drivers.
import json { Json }
import sql { Row }
import server/db { Tx }
import server/http
import server/verbs { Verbs }
import ./access { Clerk }
import ./holds { Hold }
import ./ledger { Status }
import ./lines { Money }

pub fn add_routes(edit router: http.Router<Text>) { router.query("GET /unrecovered", show_report) }

// The lines of one issuer that stand in the same way.
data Group is Json, Row { issuer: Text, status: Status, hold: Hold?, lines: Int, amount: Money }

// Every amount is after refunds.
data Totals is Json {
  paid: Money = 0,
  passed_on: Money = 0,
  unrecovered: Money = 0,
  pending: Money = 0,
  disputed: Money = 0,
  absorbed: Money = 0,
}

fn totals_of(groups: [Group]) -> Totals {
  claim result.paid.units == groups.sum(group => group.amount.units)
  claim result.passed_on.units == cents_that_are(:passed_on, groups)
  claim result.pending.units == cents_that_are(:pending, groups)
  claim result.disputed.units == cents_that_are(:disputed, groups)
  claim result.absorbed.units == cents_that_are(:absorbed, groups)

  // Nothing that was paid goes missing, or is counted twice.
  claim result.unrecovered == result.pending + result.disputed + result.absorbed
  claim result.paid == result.passed_on + result.unrecovered

  var totals = Totals {}
  for group in groups {
    totals.paid += group.amount
    match group.status {
      :passed_on => totals.passed_on += group.amount
      :pending => totals.pending += group.amount
      :disputed => totals.disputed += group.amount
      :absorbed => totals.absorbed += group.amount
    }
  }

  Totals { ..totals, unrecovered: totals.paid - totals.passed_on }
}

spec fn cents_that_are(status: Status, groups: [Group]) -> Int {
  groups.sum(group => if group.status == status { group.amount.units } else { 0 })
}

data Filter is http.Query { issuer: Text? = none, statement: Text? = none }
data Report is Json { totals: Totals, groups: List<Group> }

fn show_report(clerk: Clerk, edit tx: Tx, filter: Filter) -> Report {
  rows = lines.loaded_from(access.lines_to_read(clerk), filter.issuer, filter.statement)
  groups = tx.all<Group>("""
    select issuer, status, hold, count(*) as lines, sum(amount) as amount
    from {rows} group by issuer, status, hold order by issuer, status, hold
    """)
  Report { totals: totals_of(groups), groups }
}
